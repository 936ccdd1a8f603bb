// The crumbs that were made by hand, in the order they're played. Lengths here are in tens of
// units, measured from the middle of the board.
import ../rules/knife { Aim }
import ../rules/plane { Edge, Point }
import ../rules/shapes { Oval }
import ./recipe { Recipe }

fn at(x: Int, y: Int) -> Point { Point(10 * x, 10 * y) }

fn outline(corners: [(Int, Int)]) -> List<Point> { corners.map(((x, y)) => at(x, y)) }

fn cut(x1: Int, y1: Int, x2: Int, y2: Int) -> Aim { Aim(Edge(at(x1, y1), at(x2, y2))) }

fn raisin(x: Int, y: Int, tilt: Int) -> Oval {
  Oval { center: at(x, y), long_radius: 370, short_radius: 260, tilt }
}

fn hole(x: Int, y: Int, radius: Int, tilt: Int) -> Oval {
  Oval { center: at(x, y), long_radius: 10 * radius, short_radius: 8 * radius, tilt }
}

const first_bite = Recipe {
  title: "First Bite",
  remark: "Drag a line across the crumb, so that each villager gets one piece. Aim to put each piece's dot on its villager's head.",
  dough: :white,
  corners: outline([
    (-370, -90), (-190, -270), (120, -240), (380, -120), (340, 170), (40, 280), (-290, 200),
  ]),
  cuts: [cut(170, -200, 90, 200)],
}

const one_raisin = Recipe {
  title: "Heavy Fruit",
  remark: "A raisin weighs eight times as much as bread, so it drags the balance point its way.",
  dough: :golden,
  corners: outline([
    (-380, -170), (-60, -250), (260, -220), (390, 20), (250, 240), (-90, 210), (-340, 150),
  ]),
  raisins: [raisin(-270, -110, 30), raisin(-200, -150, -40), raisin(270, 120, -50)],
  cuts: [cut(-110, -200, 60, 200)],
}

const three_for_tea = Recipe {
  title: "Three for Tea",
  remark: "An air hole weighs nothing, and pushes the balance point away. A cut can stop at another cut.",
  dough: :white,
  corners: outline([
    (-360, -220), (-20, -300), (330, -230), (390, 60), (220, 300), (-140, 280), (-390, 80),
  ]),
  holes: [hole(-230, -130, 80, -30), hole(270, 130, 55, 120)],
  cuts: [cut(20, -250, -30, 250), cut(0, 0, 350, -90)],
}

const toast = Recipe {
  title: "Cold Toast",
  remark: "From here on the dots are hidden until the villagers stand up. Trust your eye.",
  dough: :golden,
  corners: outline([
    (-250, -90), (-350, -170), (-240, -310), (240, -310), (350, -170), (250, -90), (270, 200),
    (260, 300), (160, 300), (-160, 300), (-260, 300), (-270, 200),
  ]),
  holes: [hole(130, -170, 70, 10)],
  raisins: [raisin(-180, 220, 20), raisin(-190, -220, -30)],
  cuts: [cut(-240, -60, 240, 150)],
}

const wedge = Recipe {
  title: "The Thin End",
  remark: "A wedge keeps most of its weight at the wide end.",
  dough: :sponge,
  corners: outline([
    (-420, 110), (-400, 40), (240, -320), (330, -280), (410, 0), (370, 270), (290, 310),
    (-360, 170),
  ]),
  raisins: [raisin(290, -190, 60), raisin(-250, 80, -10)],
  cuts: [cut(-20, -160, 70, 240), cut(40, 70, 380, -40)],
}

const croissant = Recipe {
  title: "Crescent Moon",
  remark: "A curved piece balances toward the inside of its bend.",
  dough: :golden,
  corners: outline([
    (-330, 310), (-430, 60), (-310, -200), (0, -320), (310, -200), (430, 60), (330, 310),
    (210, 230), (170, 50), (0, -20), (-170, 50), (-210, 230),
  ]),
  holes: [hole(60, -200, 50, 15)],
  raisins: [raisin(-300, 190, 70), raisin(230, -130, 40)],
  cuts: [cut(-290, -150, -90, 0), cut(130, -250, 150, 30)],
}

const bun = Recipe {
  title: "Currant Affairs",
  remark: "You can cut straight through a raisin. Each piece keeps its own share.",
  dough: :rye,
  corners: outline([
    (-350, -130), (-170, -320), (150, -320), (360, -130), (350, 140), (160, 320), (-160, 320),
    (-360, 130),
  ]),
  raisins: [
    raisin(-10, -220, 10), raisin(-290, -60, 80), raisin(60, 20, -30), raisin(295, 60, -70),
    raisin(-110, 255, 20), raisin(150, 255, -20),
  ],
  cuts: [cut(-40, -280, 120, 280), cut(-330, 90, 10, -70), cut(60, 40, 340, -60)],
}

const bagel = Recipe {
  title: "The Hole Truth",
  remark: "The first cut goes right across the hole. After that, a cut can stop at it.",
  dough: :golden,
  corners: outline([
    (-380, -130), (-170, -330), (170, -330), (380, -130), (380, 130), (170, 330), (-170, 330),
    (-380, 130),
  ]),
  holes: [hole(20, -10, 135, 10)],
  raisins: [raisin(-190, -240, -40), raisin(120, 250, -20), raisin(310, -70, 70)],
  cuts: [cut(-110, -290, 110, 290), cut(-360, 120, -120, 0), cut(150, -40, 360, 40)],
}

const sourdough = Recipe {
  title: "Mostly Air",
  remark: "The baker was proud of this one. There's less here than meets the eye.",
  dough: :white,
  corners: outline([
    (-420, 40), (-330, -220), (0, -320), (330, -230), (420, 30), (390, 270), (0, 290), (-390, 270),
  ]),
  holes: [
    hole(-270, -120, 65, -40), hole(-20, -220, 55, 0), hole(290, -100, 70, 50),
    hole(30, 40, 75, 100), hole(-320, 185, 48, 40), hole(80, 220, 46, -10),
  ],
  cuts: [cut(-380, -10, 380, 100), cut(-20, -270, 20, -40), cut(10, 110, -70, 260)],
}

const star = Recipe {
  title: "Fallen Star",
  remark: "Five points and five villagers. If only it were that simple.",
  dough: :sponge,
  corners: outline([
    (-40, -350), (40, -350), (130, -140), (380, -120), (400, -40), (220, 90), (290, 310),
    (220, 350), (0, 220), (-220, 350), (-290, 310), (-220, 90), (-400, -40), (-380, -120),
    (-130, -140),
  ]),
  holes: [hole(30, 50, 45, 30)],
  raisins: [raisin(0, -275, 90), raisin(310, -70, 0), raisin(-215, 270, -50)],
  cuts: [
    cut(170, -130, -40, 220), cut(90, 30, 220, 110), cut(-180, -130, 120, -60),
    cut(-220, 70, 0, 90),
  ],
}

const gingerbread = Recipe {
  title: "Can't Catch Me",
  remark: "He ran and he ran, as fast as he could. Everyone has a favorite part.",
  dough: :ginger,
  corners: outline([
    (-70, -140), (-130, -230), (-80, -350), (80, -350), (130, -230), (70, -140), (340, -160),
    (380, -70), (340, 10), (150, 20), (170, 110), (290, 270), (220, 360), (120, 340), (0, 200),
    (-120, 340), (-220, 360), (-290, 270), (-170, 110), (-150, 20), (-340, 10), (-380, -70),
    (-340, -160),
  ]),
  raisins: [raisin(-62, -280, 90), raisin(62, -280, 90), raisin(0, -130, 0), raisin(0, 100, 0)],
  cuts: [
    cut(-70, -185, 70, -180), cut(-160, 60, 160, 120), cut(-130, -130, -70, 40),
    cut(190, -140, 110, 20), cut(30, 110, 0, 200),
  ],
}

const harvest = Recipe {
  title: "The Harvest Loaf",
  remark: "The whole village has turned out. Find the cut that goes all the way across first.",
  dough: :rye,
  corners: outline([
    (-430, -150), (-280, -330), (30, -300), (310, -340), (440, -120), (410, 190), (240, 340),
    (-80, 310), (-350, 330), (-440, 110),
  ]),
  holes: [
    hole(-320, -210, 45, -40), hole(100, -30, 55, 20), hole(-200, 250, 45, 0),
    hole(360, 120, 42, 100),
  ],
  raisins: [
    raisin(-90, -260, 10), raisin(320, -240, 40), raisin(-380, 50, 80), raisin(20, 110, -30),
    raisin(130, 280, -10), raisin(-170, -40, 50),
  ],
  cuts: [
    cut(-420, 20, 420, -50), cut(-150, -300, -210, 0), cut(150, -300, 100, -70),
    cut(40, 0, -30, 300), cut(-230, 20, -190, 300), cut(30, 40, 330, 260),
  ],
}

pub const recipes: List<Recipe> = [
  first_bite,
  one_raisin,
  three_for_tea,
  toast,
  wedge,
  croissant,
  bun,
  bagel,
  sourdough,
  star,
  gingerbread,
  harvest,
]

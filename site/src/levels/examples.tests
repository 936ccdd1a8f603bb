// Crumbs, cuts and fillings for the tests. Those that name no crumb are for First Bite.
import ../rules/gesture { drawn }
import ../rules/plane { Edge, Point }
import ../rules/samples { line }
import ./catalog
import ./design { Design, Filling, Shape }
import ./packing { pack }
import ./seal { seal }

// The number of a crumb in the book.
pub type Handmade = Int where 1 <= it <= catalog.book_size

pub const upright_cut = line(0, -3400, 0, 3400)
pub const level_cut = line(-4200, 0, 4200, 0)

// This wins Cold Toast, which is crumb 4.
pub const toast_cut = line(-2623, -698, 2671, 1618)

pub fn raisin(x: Int, y: Int) -> Filling { Filling { kind: :raisin, center: Point(x, y) } }
pub fn small_hole(x: Int, y: Int) -> Filling { Filling { kind: :small_hole, center: Point(x, y) } }
pub fn large_hole(x: Int, y: Int) -> Filling { Filling { kind: :large_hole, center: Point(x, y) } }

pub const bun_name = "Nan's <b>Bun</b> & crusts 🍞"

// These three make the largest crumb that the kitchen allows.
pub const six_strokes: List<Edge> = [
  line(-1800, -3400, -1800, 3400), line(600, -3400, 600, 3400), line(2200, -3400, 2200, 3400),
  line(-4200, 0, -1900, 0), line(-1700, 0, 500, 0), line(700, 0, 2100, 0),
]

pub const twelve_raisins: List<Filling> = [
  raisin(-2700, -100), raisin(-1800, -1400), raisin(-1500, 100), raisin(-1200, 1800),
  raisin(-800, -2000), raisin(-200, 200), raisin(500, -400), raisin(600, -1500), raisin(600, 1400),
  raisin(1500, 200), raisin(2400, -1100), raisin(2600, 1000),
]

pub const seven_places: List<(Int, Int)> = [
  (2691, 54), (-2467, -845), (-560, -1261), (1230, -1077), (-2482, 761), (-637, 1069), (1316, 953),
]

// The hole is opened by the first cut, and the second only has the wall beside it to go through.
pub const short_cuts: List<Edge> = [line(-4200, -1100, 4200, -1100), line(0, -1700, 0, -3400)]
pub const hole_by_the_rim = large_hole(0, -1600)

// Whether there's one bearer within 15 of each place, and no others.
pub fn stand_at(bearers: [Point], places: [(Int, Int)]) -> Bool {
  bearers.size == places.size
    and places.all(((x, y)) => bearers.count(bearer => bearer.distance(Point(x, y)) <= 15) == 1)
}

pub fn designed(fillings: [Filling], strokes: [Edge], name: Str = "", shape: Shape = 0) -> Design {
  plain = Design { shape, fillings, name }
  Design { ..plain, cuts: drawn(plain.recipe().uncut(), strokes).aims() }
}

// A well-formed link, whether or not the crumb is fair.
pub fn written(fillings: [Filling], strokes: [Edge], name: Str = "") -> Text {
  seal(pack(designed(fillings, strokes, name)) else panic("it's too large to write"))
}

pub fn known_cuts(number: Int) -> List<Edge> {
  catalog.recipe(number).bake()?.solution.cuts else panic("the recipe doesn't bake")
}

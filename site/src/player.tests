// Steps that the page tests share. Positions are in the board's units.
import test_tabs { BrowserTab, css, open_blank_tab, wait }
import ./levels/catalog
import ./rules/plane { Edge, Point }

pub const board = css(".board")

pub fn point_to(tab: BrowserTab, point: Point) { tab.point_at(board, F64(point.x), F64(point.y)) }

// Presses and moves, but doesn't let go.
pub fn begin_drag(tab: BrowserTab, path: Edge) {
  point_to(tab, path.from)
  tab.pointer_down()
  point_to(tab, path.middle())
  point_to(tab, path.to)
}

pub fn drag(tab: BrowserTab, path: Edge) {
  begin_drag(tab, path)
  tab.pointer_up()
}

pub fn click_at(tab: BrowserTab, x: Int, y: Int) { (Player { tab, hand: :mouse }).tap(x, y) }

pub type Hand = mouse | finger

pub fn either_hand() -> Hand { each(Hand.mouse, Hand.finger) }

// Someone with a mouse at a desk, or with a finger on a phone.
pub data Player { tab: BrowserTab, hand: Hand }

pub fn Player.new(hand: Hand, crumb: Int) -> Player { Player.at("/?crumb={crumb}", hand) }

pub fn Player.at(address: Str, hand: Hand, browser: Str = "tab") -> Player {
  tab = open_blank_tab(browser: browser)
  if hand == :finger { tab.add_touch_screen() }
  tab.resize(if hand == :finger { 390 } else { 1280 }, 800)
  tab.set_reduced_motion(true)
  tab.visit(address)
  Player { tab, hand }
}

// Presses at the first point and moves through the rest, but doesn't let go.
pub fn Player.hold(self, points: [Point]) {
  match @hand {
    :mouse => {
      point_to(@tab, points[0])
      @tab.pointer_down()
      for point in points[1..] { point_to(@tab, point) }
    }
    :finger => {
      @tab.finger_down(board, F64(points[0].x), F64(points[0].y))
      for point in points[1..] { @tab.finger_move(board, F64(point.x), F64(point.y)) }
    }
  }
}

pub fn Player.let_go(self) {
  if @hand == :finger { @tab.finger_up() } else { @tab.pointer_up() }
}

pub fn Player.follow(self, points: [Point]) {
  @hold(points)
  @let_go()
}

pub fn Player.drag(self, path: Edge) { @follow([path.from, path.to]) }

pub fn Player.tap(self, x: Int, y: Int) { @follow([Point(x, y)]) }

pub fn Player.press(self, button: Str) {
  if @hand == :finger { @tab.tap(button) } else { @tab.click(button) }
}

pub fn known_cuts(number: Int) -> List<Edge> {
  catalog.recipe(number).bake()?.solution.cuts else panic("the recipe doesn't bake")
}

// Where each cut lies, going by the grips at its ends.
pub fn cuts(tab: BrowserTab) -> List<Edge> {
  List.filled_by(
    piece_count(tab) - 1,
    i => Edge(position(tab, "#grip-{i}-start"), position(tab, "#grip-{i}-end")),
  )
}

pub fn knob_count(tab: BrowserTab) -> Int { tab.count(css(".knob")) }

// Whether this cut's three grips are on show, and no others.
pub fn shows_grips(tab: BrowserTab, cut: Int) -> Bool {
  knob_count(tab) == 3 and tab.count(css(".picked[id^='grip-{cut}-'] .knob")) == 3
}

pub fn piece_count(tab: BrowserTab) -> Int { tab.count(css(".piece")) }

pub fn outlines(tab: BrowserTab) -> List<Text?> {
  List.filled_by(piece_count(tab), i => tab.attribute(css("#piece-{i} + g + .piece"), "d"))
}

// Where an element is drawn, going by the "translate(X Y)" that its transform begins with.
pub fn position(tab: BrowserTab, selector: Str) -> Point {
  transform = tab.attribute(css(selector), "transform") else panic("it has no transform")
  (numbers, _) = transform.replace("translate(", "").cut(')')
  [x, y] = numbers.split(' ').list().filter_map(word => word.to_int()) else panic("{transform}")
  Point(x, y)
}

pub fn bearers(tab: BrowserTab) -> List<Point> {
  List.filled_by(tab.count(css(".bearer")), i => position(tab, "#bearer-{i}"))
}

// Has the bearers stand up, and waits until it's all over.
pub fn lift(tab: BrowserTab) {
  tab.set_frame_rate(5)
  tab.click("Stand up!")
  wait(5s)
}

// Each element that matches is wholly inside a window of this size.
pub fn expect_in_view(tab: BrowserTab, selector: Str, width: Int, height: Int) {
  boxes = tab.bounding_boxes(css(selector))
  expect not boxes.is_empty()
  for box in boxes {
    expect box.x >= 0.0 and box.x + box.width <= F64(width)
    expect box.y >= 0.0 and box.y + box.height <= F64(height)
  }
}

pub fn news(tab: BrowserTab) -> List<Text> { tab.texts(css(".news h3, .news p")) }

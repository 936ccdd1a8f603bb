// Steps that the page tests share. Positions are in the board's units.
import test_tabs { BrowserTab, css, wait }
import ./rules/plane { Edge, Point }

pub const board = css(".board")

pub fn point_to(tab: BrowserTab, point: Point) { tab.point_at(board, F64(point.x), F64(point.y)) }

// Presses and moves, but doesn't let go.
pub fn begin_drag(tab: BrowserTab, path: Edge) {
  point_to(tab, path.from)
  tab.pointer_down()
  point_to(tab, path.middle())
  point_to(tab, path.to)
}

pub fn drag(tab: BrowserTab, path: Edge) {
  begin_drag(tab, path)
  tab.pointer_up()
}

pub fn piece_count(tab: BrowserTab) -> Int { tab.count(css(".piece")) }

// Where an element is drawn, going by the "translate(X Y)" that its transform begins with.
pub fn position(tab: BrowserTab, selector: Str) -> Point {
  transform = tab.attribute(css(selector), "transform") else panic("it has no transform")
  (numbers, _) = transform.replace("translate(", "").cut(')')
  [x, y] = numbers.split(' ').list().filter_map(word => word.to_int()) else panic("{transform}")
  Point(x, y)
}

// Has the bearers stand up, and waits until it's all over.
pub fn lift(tab: BrowserTab) {
  tab.set_frame_rate(5)
  tab.click("Stand up!")
  wait(5s)
}

pub fn news(tab: BrowserTab) -> List<Text> { tab.texts(css(".news h3, .news p")) }

// What the page shows. Positions are in the board's units.
import test_tabs { BrowserTab, css, role }
import ../../rules/plane { Edge, Point }

pub const board = css(".board")

// The kitchen says these.
pub const needs_a_cut = "Cut it into at least two pieces."
pub const ready = "It's ready to bake!"
pub const no_room = "There's no room for it there."

pub fn title(tab: BrowserTab) -> List<Text> { tab.texts(css(".heading h2")) }

pub fn news(tab: BrowserTab) -> List<Text> { tab.texts(css(".news h3, .news p")) }

// The stars that a win would be worth now.
pub fn worth(tab: BrowserTab) -> Int { tab.count(css(".worth .lit")) }

// The most stars that this crumb has been won with.
pub fn best(tab: BrowserTab) -> Int { tab.count(css(".heading .lit")) }

// Whether the page says that its link names no crumb.
pub fn is_told(tab: BrowserTab) -> Bool {
  tab.texts(role(:alert)) == ["That link doesn't name a crumb, so here's another."]
}

pub fn is_told_nothing(tab: BrowserTab) -> Bool { not tab.has_text(css("body"), "That link") }

pub fn piece_count(tab: BrowserTab) -> Int { tab.count(css(".piece")) }

pub fn outlines(tab: BrowserTab) -> List<Text?> {
  List.filled_by(piece_count(tab), i => tab.attribute(css("#piece-{i} + g + .piece"), "d"))
}

// Where an element is drawn, going by the "translate(X Y)" that its transform begins with.
pub fn position(tab: BrowserTab, selector: Str) -> Point {
  transform = tab.attribute(css(selector), "transform") else panic("it has no transform")
  (numbers, _) = transform.replace("translate(", "").cut(')')
  [x, y] = numbers.split(' ').list().filter_map(word => word.to_int()) else panic("{transform}")
  Point(x, y)
}

// Where each cut lies, going by the grips at its ends.
pub fn cuts(tab: BrowserTab) -> List<Edge> {
  List.filled_by(
    piece_count(tab) - 1,
    i => Edge(position(tab, "#grip-{i}-start"), position(tab, "#grip-{i}-end")),
  )
}

pub fn knob_count(tab: BrowserTab) -> Int { tab.count(css(".knob")) }

// Whether this cut's three grips are on show, and no others.
pub fn shows_grips(tab: BrowserTab, cut: Int) -> Bool {
  knob_count(tab) == 3 and tab.count(css(".picked[id^='grip-{cut}-'] .knob")) == 3
}

pub fn bearers(tab: BrowserTab) -> List<Point> {
  List.filled_by(tab.count(css(".bearer")), i => position(tab, "#bearer-{i}"))
}

pub fn fillings(tab: BrowserTab) -> List<Point> {
  List.filled_by(tab.count(css(".filling")), i => position(tab, "#filling-{i}"))
}

// Each element that matches is wholly inside a window of this size.
pub fn expect_in_view(tab: BrowserTab, selector: Str, width: Int, height: Int) {
  boxes = tab.bounding_boxes(css(selector))
  expect not boxes.is_empty()
  for box in boxes {
    expect box.x >= 0.0 and box.x + box.width <= F64(width)
    expect box.y >= 0.0 and box.y + box.height <= F64(height)
  }
}

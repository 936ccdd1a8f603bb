// Strokes that begin on an earlier cut, as most hints do.
import test_tabs { css }
import ./levels/catalog { Number }
import ./player { Hand, Player, cuts, known_cuts, news, piece_count }
import ./rules/plane { Edge, Point }
import ./rules/samples { line }

with test_tabs

test "a hint that's traced from where it meets the first cut leaves that cut alone" {
  player = Player(each(Hand.mouse, Hand.finger), 3)
  for _ in 0..2 { player.press("Hint") }
  player.drag(line(238, -2876, -336, 2859))
  first = cuts(player.tab)[0]
  player.drag(line(-51, 13, 3590, -923))
  expect piece_count(player.tab) == 3 and cuts(player.tab)[0] == first
  player.press("Stand up!")
  expect news(player.tab)[0] == "Every crumb is home!" and player.tab.count(css(".news .lit")) == 1
}

test "with no hint, a stroke from the middle of a cut makes another" {
  player = Player(each(Hand.mouse, Hand.finger), 3)
  player.drag(line(270, -3200, -370, 3200))
  player.drag(line(-50, 0, 4200, -1080))
  expect piece_count(player.tab) == 3
  player.press("Stand up!")
  expect news(player.tab) == ["Every crumb is home!", "Three stars, for needing no help."]
}

fn trace_hints(hand: Hand, crumb: Int) {
  player = Player(hand, crumb)
  hints = known_cuts(crumb)
  for _ in hints { player.press("Hint") }
  expect player.tab.is_disabled("Hint")
  for i, hint in hints {
    player.drag(hint)
    expect piece_count(player.tab) == i + 2
  }

  player.press("Stand up!")
  expect news(player.tab)[0] == "Every crumb is home!"
  player.tab.close()
}

test "tracing the hints from end to end wins the book, and some of the oven's crumbs" {
  set_time_limit(300s)
  trace_hints(
    each(Hand.mouse, Hand.finger),
    each(1, 2, 3, 4, 5, 6, 7, 8, 9, 10, 11, 12, 26, 27, 15_744_864, 31_918_401),
  )
}

test "so does tracing them on any other crumb" (hand: Hand, crumb: Number) {
  set_time_limit(300s)
  trace_hints(hand, crumb)
}

// A stroke begins some twelfths of the way along a cut, and heads for a point on the board.
type Twelfths = Int where 0 <= it <= 12
type Hundreds = Int where -38 <= it <= 38
data Stroke { cut: u8, along: Twelfths, x: Hundreds, y: Hundreds }
type Strokes = List<Stroke> where 1 <= it.size <= 5

test "no stroke that begins on a cut moves or removes one" (hand: Hand, strokes: Strokes) {
  set_time_limit(300s)
  player = Player(hand, 3)
  player.drag(line(270, -3200, -370, 3200))
  for stroke in strokes {
    before = cuts(player.tab)
    start = before[stroke.cut % before.size].part_way(stroke.along, 12)
    path = Edge(start, Point(100 * stroke.x, 100 * stroke.y))

    // Anything shorter could be a tap.
    if path.length() < 300 { continue }
    player.drag(path)
    after = cuts(player.tab)
    expect after.size >= before.size and after[..before.size] == before
  }
}

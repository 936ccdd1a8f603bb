// Strokes that begin on an earlier cut, as most hints do.
import random
import test_tabs { css }
import ./levels/examples { known_cuts }
import ./page_tests/helpers/player { Hand, Player, either_hand }
import ./page_tests/helpers/screen { cuts, knob_count, news, piece_count }
import ./rules/plane { Edge, Point }
import ./rules/samples { line }

with test_tabs

test "a hint that's traced from where it meets the first cut leaves that cut alone" {
  player = Player(either_hand(), 3)
  for _ in 0..2 { player.press("Hint") }
  player.drag(line(238, -2876, -336, 2859))
  first = cuts(player.tab)[0]
  player.drag(line(-51, 13, 3590, -923))
  expect piece_count(player.tab) == 3 and cuts(player.tab)[0] == first
  player.press("Stand up!")
  expect news(player.tab)[0] == "Every crumb is home!" and player.tab.count(css(".news .lit")) == 1
}

test "with no hint, a stroke from the middle of a cut makes another" {
  player = Player(either_hand(), 3)
  player.drag(line(270, -3200, -370, 3200))
  player.drag(line(-50, 0, 4200, -1080))
  expect piece_count(player.tab) == 3 and knob_count(player.tab) == 0
  player.press("Stand up!")
  expect news(player.tab) == ["Every crumb is home!", "Three stars, for needing no help."]
}

fn trace_hints(hand: Hand, crumb: Int) {
  player = Player(hand, crumb)
  hints = known_cuts(crumb)
  for _ in hints { player.press("Hint") }
  expect player.tab.is_disabled("Hint")
  for i, hint in hints {
    player.drag(hint)
    expect piece_count(player.tab) == i + 2
  }

  player.press("Stand up!")
  expect news(player.tab)[0] == "Every crumb is home!"
  player.tab.close()
}

test "tracing the hints from end to end wins the book, and some of the oven's crumbs" {
  set_time_limit(300s)
  trace_hints(
    either_hand(),
    each(1, 2, 3, 4, 5, 6, 7, 8, 9, 10, 11, 12, 26, 27, 15_744_864, 31_918_401),
  )
}

// A run in a browser takes seconds, so these two draw a set number of cases.
test "so does tracing them on crumbs that are drawn at random" {
  set_time_limit(300s)
  var rng = random.new(each(0..6))
  trace_hints(if rng.chance(0.5) { :mouse } else { :finger }, rng.between(13, 99_999_999))
}

test "no stroke that begins on a cut moves or removes one" {
  set_time_limit(300s)
  player = Player(either_hand(), 3)
  var rng = random.new(each(0..3))
  player.drag(line(270, -3200, -370, 3200))
  for _ in 0..6 {
    before = cuts(player.tab)

    // The ends and the middle of these are where the grips would be.
    start = before[rng.below(before.size)].part_way(rng.between(0, 4), 4)
    path = Edge(start, Point(rng.between(-3800, 3800), rng.between(-3800, 3800)))

    // Anything shorter could be a tap.
    if path.length() < 300 { continue }
    player.drag(path)
    after = cuts(player.tab)
    expect after.size >= before.size and after[..before.size] == before
  }
}

// Each end is up to two thirds of a mouse's reach off the line, and stops short or overshoots.
fn shakily(edit rng: random.Rng, hint: Edge) -> Edge {
  stroke = Edge(
    hint.slid(rng.between(-110, 110)).part_way(rng.between(-1, 2), 10),
    hint.slid(rng.between(-110, 110)).part_way(rng.between(8, 11), 10),
  )
  if rng.chance(0.5) { stroke.reversed() } else { stroke }
}

test "a shaky hand that follows the hints gets just the cuts that a steady one does, and wins" {
  set_time_limit(300s)
  var rng = random.new(each(0..6))
  crumb = rng.between(13, 99_999_999)
  (player, hints) =
    (Player(if rng.chance(0.5) { :mouse } else { :finger }, crumb), known_cuts(crumb))
  for _ in hints { player.press("Hint") }
  for hint in hints { player.drag(hint) }
  steady = cuts(player.tab)
  player.press("Clear")
  for hint in hints { player.drag(shakily(edit rng, hint)) }
  expect cuts(player.tab) == steady
  player.press("Stand up!")
  expect news(player.tab)[0] == "Every crumb is home!"
}

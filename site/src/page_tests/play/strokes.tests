// Drawing cuts, with no hint on show.
import random
import test_tabs
import ../../rules/plane { Edge, Point }
import ../../rules/samples { line }
import ../helpers/player { Player, either_hand, expect_one_cut_from }
import ../helpers/screen { board, cuts, knob_count, news, outlines, piece_count, position, ready }

with test_tabs

test "a drag cuts the crumb where it's drawn, and shows the cut before it's let go" {
  player = Player.watching("/")
  tab = player.tab
  player.begin_drag(line(1000, -3200, 1000, 3200))
  expect piece_count(tab) == 2 and tab.is_disabled("Undo")
  player.let_go()
  expect (position(tab, ".grip-start").x - 1000).abs() <= 10
  expect (position(tab, ".grip-end").x - 1000).abs() <= 10
}

test "a click, or a drag that misses, makes no cut and nothing to undo" {
  player = Player.watching("/")
  tab = player.tab
  tab.click(board)
  player.drag(line(-4000, -3500, 4000, -3500))
  expect piece_count(tab) == 1 and tab.is_disabled("Undo") and tab.is_disabled("Clear")
}

test "with no hint, a stroke from the middle of a cut makes another" {
  player = Player(either_hand(), 3)
  player.drag(line(270, -3200, -370, 3200))
  player.drag(line(-50, 0, 4200, -1080))
  expect piece_count(player.tab) == 3 and knob_count(player.tab) == 0
  player.press("Stand up!")
  expect news(player.tab) == ["Every crumb is home!", "Three stars, for needing no help."]
}

test "no stroke that begins on a cut moves or removes one" {
  set_time_limit(300s)
  player = Player(either_hand(), 3)
  var rng = random.new(each(0..3))
  player.drag(line(270, -3200, -370, 3200))
  for _ in 0..6 {
    before = cuts(player.tab)

    // The ends and the middle of these are where the grips would be.
    start = before[rng.below(before.size)].part_way(rng.between(0, 4), 4)
    path = Edge(start, Point(rng.between(-3800, 3800), rng.between(-3800, 3800)))

    // Anything shorter could be a tap.
    if path.length() < 300 { continue }
    player.drag(path)
    after = cuts(player.tab)
    expect after.size >= before.size and after[..before.size] == before
  }
}

test "going over a cut changes nothing, in play or in the kitchen" {
  set_time_limit(120s)
  (hand, is_kitchen) = (either_hand(), each(false, true))
  player = if is_kitchen { Player.in_kitchen(hand) } else { Player(hand, 1) }
  expect_one_cut_from(player, line(-4000, -1000, 4000, 1500))
  if is_kitchen { expect news(player.tab) == [ready] }
}

test "three strokes through one point make six pieces, which come back after a reload" {
  set_time_limit(120s)
  player = Player(either_hand(), 12)
  player.drag(line(3810, -918, -4535, 455))
  player.drag(line(2219, 3322, -3476, -3653))
  player.drag(line(-2044, 3476, 634, -3479))
  wedges = outlines(player.tab)
  player.tab.reload()
  expect wedges.size == 6 and outlines(player.tab) == wedges
}

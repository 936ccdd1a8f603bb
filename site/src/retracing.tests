// Strokes that go over an earlier cut, or through a point where cuts cross.
import test_tabs { css }
import ./page_tests/helpers/player { Player, either_hand }
import ./page_tests/helpers/screen { news, outlines, piece_count, ready }
import ./rules/plane { Edge }
import ./rules/samples { line }

with test_tabs

// The stroke makes two pieces, and is then made again in each direction.
fn expect_one_cut_from(player: Player, stroke: Edge) {
  player.drag(stroke)
  halves = outlines(player.tab)
  expect halves.size == 2
  for again in [stroke, stroke.reversed()] {
    player.drag(again)
    expect outlines(player.tab) == halves
  }

  player.press("Undo")
  expect piece_count(player.tab) == 1 and player.tab.is_disabled("Undo")
  player.press("Redo")
}

test "tracing a hint again changes nothing, and is no step for Undo" {
  set_time_limit(120s)
  player = Player(either_hand(), 4)
  player.press("Hint")
  expect_one_cut_from(player, line(-2600, -600, 2600, 1500))
  player.press("Stand up!")
  expect news(player.tab)[0] == "Every crumb is home!" and player.tab.count(css(".news .lit")) == 1
}

test "nor does going over a cut that had no hint, in play or in the kitchen" {
  set_time_limit(120s)
  (hand, is_kitchen) = (either_hand(), each(false, true))
  player = if is_kitchen { Player.in_kitchen(hand) } else { Player(hand, 1) }
  expect_one_cut_from(player, line(-4000, -1000, 4000, 1500))
  if is_kitchen { expect news(player.tab) == [ready] }
}

test "three strokes through one point make six pieces, which come back after a reload" {
  set_time_limit(120s)
  player = Player(either_hand(), 12)
  player.drag(line(3810, -918, -4535, 455))
  player.drag(line(2219, 3322, -3476, -3653))
  player.drag(line(-2044, 3476, 634, -3479))
  wedges = outlines(player.tab)
  player.tab.reload()
  expect wedges.size == 6 and outlines(player.tab) == wedges
}

// Strokes that are near a hint, but not on it.
import test_tabs { css }
import ./levels/examples { known_cuts }
import ./page_tests/helpers/player { Player, either_hand }
import ./page_tests/helpers/screen { news, outlines, piece_count, position, shows_grips }
import ./rules/plane { Point }
import ./rules/samples { line }

with test_tabs

// This is the third crumb's.
const first_hint = line(238, -2876, -336, 2859)

// It's backward, too long, and 99 off the hint's line at each end.
const shaky_stroke = line(-480, 3300, 390, -3400)

fn with_hints(crumb: Int, count: Int) -> Player {
  player = Player(either_hand(), crumb)
  for _ in 0..count { player.press("Hint") }
  expect player.tab.count(css(".hint")) == count
  player
}

// A finger's position is rounded to the screen, so this allows half a pixel.
fn has_middle(player: Player, cut: Int, x: Int, y: Int) -> Bool {
  position(player.tab, "#grip-{cut}-middle").distance(Point(x, y)) <= 12
}

test "strokes that are all a little to the left of their hints win, though one grazes a hole" {
  set_time_limit(120s)
  player = with_hints(20_270_117, 5)
  strokes = [
    line(2762, 1185, -3368, 232),
    line(-557, 669, -696, -2805),
    line(-581, 68, 2140, -2128),
    line(-13, 753, -114, 3262),
    line(3044, -1373, 1604, 463),
  ]
  for i, stroke in strokes {
    player.drag(stroke)
    expect piece_count(player.tab) == i + 2
  }

  player.press("Stand up!")
  expect news(player.tab)[0] == "Every crumb is home!" and player.tab.count(css(".news .lit")) == 1
}

test "a stroke that follows a hint is that hint, before and after it's let go, and is one step" {
  player = with_hints(3, 1)
  player.drag(first_hint)
  traced = outlines(player.tab)
  player.press("Undo")
  player.hold([shaky_stroke.from, shaky_stroke.to])
  expect outlines(player.tab) == traced
  expect player.tab.attribute(css(".stroke"), "d") == player.tab.attribute(css(".hint"), "d")
  player.let_go()
  expect outlines(player.tab) == traced and has_middle(player, 0, -49, -8)
  player.press("Undo")
  expect piece_count(player.tab) == 1 and player.tab.is_disabled("Undo")
}

test "with no hint on show, the same stroke cuts along its own line" {
  player = with_hints(3, 0)
  player.drag(shaky_stroke)
  expect (position(player.tab, "#grip-0-start").x + 383).abs() <= 12
  expect (position(player.tab, "#grip-0-end").x - 280).abs() <= 12
}

test "a hint only draws a stroke toward it once it's on show" {
  (count, x, y) = each((1, 1778, -343), (2, 1770, -455))
  player = with_hints(3, count)
  player.drag(first_hint)
  player.drag(line(-40, 120, 3800, -860))
  expect has_middle(player, 1, x, y)
}

test "a stroke that's out of reach, or beside less than half of the hint, cuts where it's drawn" {
  player = with_hints(3, 1)
  player.drag(line(870, -3200, 230, 3200))
  expect has_middle(player, 0, 544, 61)
  player.press("Undo")
  player.drag(line(250, -2000, 150, -1000))
  expect has_middle(player, 0, 48, 23)
}

test "a grip or an arrow key moves a cut off its hint, however slightly" {
  player = with_hints(3, 1)
  player.drag(first_hint)
  player.tap(80, -1280)
  player.drag(line(-49, -8, 51, -8))
  expect has_middle(player, 0, 48, 23)
  player.tab.press_in("Cut 1, middle", "left")
  expect has_middle(player, 0, 8, 14)
}

// The third hint is 254 long, and this stroke is 180.
test "a stroke that's as short as a tap still follows a hint that's short enough" {
  set_time_limit(120s)
  player = with_hints(24_941, 3)
  for hint in known_cuts(24_941)[..2] { player.drag(hint) }
  player.drag(line(-940, -490, -760, -490))
  player.press("Stand up!")
  expect news(player.tab)[0] == "Every crumb is home!"
}

test "a shaky tap on a cut picks it, though its hint is on show" {
  player = with_hints(3, 1)
  player.drag(first_hint)
  player.drag(line(80, -1280, 70, -1080))
  expect shows_grips(player.tab, 0)
}

// Showing hints, and strokes that trace them or only come near.
import random
import test_tabs { css }
import ../../levels/examples { known_cuts, level_cut, upright_cut }
import ../../rules/plane { Edge, Point }
import ../../rules/samples { line }
import ../helpers/player { Hand, Player, either_hand, expect_one_cut_from }
import ../helpers/screen { cuts, news, outlines, piece_count, position, shows_grips, worth }

with test_tabs

// This is the third crumb's.
const first_hint = line(238, -2876, -336, 2859)

// It's backward, too long, and 99 off the hint's line at each end.
const shaky_stroke = line(-480, 3300, 390, -3400)

fn with_hints(crumb: Int, count: Int) -> Player {
  player = Player(either_hand(), crumb)
  for _ in 0..count { player.press("Hint") }
  expect player.tab.count(css(".hint")) == count
  player
}

// A finger's position is rounded to the screen, so this allows half a pixel.
fn has_middle(player: Player, cut: Int, x: Int, y: Int) -> Bool {
  position(player.tab, "#grip-{cut}-middle").distance(Point(x, y)) <= 12
}

test "hints show the known cuts one at a time, and leave one star" {
  player = Player(:mouse, 5)
  tab = player.tab
  tab.click("Hint")
  first = known_cuts(5)[0]
  expect tab.attribute(css(".hint"), "d")
    == "M{first.from.x} {first.from.y} {first.to.x} {first.to.y}"
  tab.click("Hint")
  expect tab.is_disabled("Hint") and tab.count(css(".hint")) == 2
  player.solve(5)
  expect tab.count(css(".news .lit")) == 1 and tab.stored(:local, "scores") == `{"best":[[5,1]]}`
  tab.click("Next crumb")
  expect tab.count(css(".hint")) == 0 and worth(tab) == 3
}

test "a hint that's traced from where it meets the first cut leaves that cut alone" {
  player = Player(either_hand(), 3)
  for _ in 0..2 { player.press("Hint") }
  player.drag(line(238, -2876, -336, 2859))
  first = cuts(player.tab)[0]
  player.drag(line(-51, 13, 3590, -923))
  expect piece_count(player.tab) == 3 and cuts(player.tab)[0] == first
  player.press("Stand up!")
  expect news(player.tab)[0] == "Every crumb is home!" and player.tab.count(css(".news .lit")) == 1
}

fn trace_hints(hand: Hand, crumb: Int) {
  player = Player(hand, crumb)
  hints = known_cuts(crumb)
  for _ in hints { player.press("Hint") }
  expect player.tab.is_disabled("Hint")
  for i, hint in hints {
    player.drag(hint)
    expect piece_count(player.tab) == i + 2
  }

  player.press("Stand up!")
  expect news(player.tab)[0] == "Every crumb is home!"
  player.tab.close()
}

test "tracing the hints from end to end wins the book, and some of the oven's crumbs" {
  set_time_limit(300s)
  trace_hints(
    either_hand(),
    each(1, 2, 3, 4, 5, 6, 7, 8, 9, 10, 11, 12, 26, 27, 15_744_864, 31_918_401),
  )
}

// A run in a browser takes seconds, so this draws a set number of cases.
test "tracing the hints wins crumbs that are drawn at random" {
  set_time_limit(300s)
  var rng = random.new(each(0..6))
  trace_hints(if rng.chance(0.5) { :mouse } else { :finger }, rng.between(13, 99_999_999))
}

test "tracing a hint again changes nothing, and is no step for Undo" {
  set_time_limit(120s)
  player = Player(either_hand(), 4)
  player.press("Hint")
  expect_one_cut_from(player, line(-2600, -600, 2600, 1500))
  player.press("Stand up!")
  expect news(player.tab)[0] == "Every crumb is home!" and player.tab.count(css(".news .lit")) == 1
}

test "strokes that are all a little to the left of their hints win, though one grazes a hole" {
  set_time_limit(120s)
  player = with_hints(20_270_117, 5)
  strokes = [
    line(2762, 1185, -3368, 232),
    line(-557, 669, -696, -2805),
    line(-581, 68, 2140, -2128),
    line(-13, 753, -114, 3262),
    line(3044, -1373, 1604, 463),
  ]
  for i, stroke in strokes {
    player.drag(stroke)
    expect piece_count(player.tab) == i + 2
  }

  player.press("Stand up!")
  expect news(player.tab)[0] == "Every crumb is home!" and player.tab.count(css(".news .lit")) == 1
}

test "a stroke that follows a hint is that hint, before and after it's let go, and is one step" {
  player = with_hints(3, 1)
  player.drag(first_hint)
  traced = outlines(player.tab)
  player.press("Undo")
  player.hold([shaky_stroke.from, shaky_stroke.to])
  expect outlines(player.tab) == traced
  expect player.tab.attribute(css(".stroke"), "d") == player.tab.attribute(css(".hint"), "d")
  player.let_go()
  expect outlines(player.tab) == traced and has_middle(player, 0, -49, -8)
  player.press("Undo")
  expect piece_count(player.tab) == 1 and player.tab.is_disabled("Undo")
}

test "a stroke beside a hidden hint cuts along its own line" {
  player = with_hints(3, 0)
  player.drag(shaky_stroke)
  expect (position(player.tab, "#grip-0-start").x + 383).abs() <= 12
  expect (position(player.tab, "#grip-0-end").x - 280).abs() <= 12
}

test "a hint only draws a stroke toward it once it's on show" {
  (count, x, y) = each((1, 1778, -343), (2, 1770, -455))
  player = with_hints(3, count)
  player.drag(first_hint)
  player.drag(line(-40, 120, 3800, -860))
  expect has_middle(player, 1, x, y)
}

test "a stroke that's out of reach, or beside less than half of the hint, cuts where it's drawn" {
  player = with_hints(3, 1)
  player.drag(line(870, -3200, 230, 3200))
  expect has_middle(player, 0, 544, 61)
  player.press("Undo")
  player.drag(line(250, -2000, 150, -1000))
  expect has_middle(player, 0, 48, 23)
}

test "a grip or an arrow key moves a cut off its hint, however slightly" {
  player = with_hints(3, 1)
  player.drag(first_hint)
  player.tap(80, -1280)
  player.drag(line(-49, -8, 51, -8))
  expect has_middle(player, 0, 48, 23)
  player.tab.press_in("Cut 1, middle", "left")
  expect has_middle(player, 0, 8, 14)
}

// The third hint is 254 long, and this stroke is 180.
test "a stroke that's as short as a tap still follows a hint that's short enough" {
  set_time_limit(120s)
  player = with_hints(24_941, 3)
  for hint in known_cuts(24_941)[..2] { player.drag(hint) }
  player.drag(line(-940, -490, -760, -490))
  player.press("Stand up!")
  expect news(player.tab)[0] == "Every crumb is home!"
}

test "a shaky tap on a cut picks it, though its hint is on show" {
  player = with_hints(3, 1)
  player.drag(first_hint)
  player.drag(line(80, -1280, 70, -1080))
  expect shows_grips(player.tab, 0)
}

// Each end is up to two thirds of a mouse's reach off the line, and stops short or overshoots.
fn shakily(edit rng: random.Rng, hint: Edge) -> Edge {
  stroke = Edge(
    hint.slid(rng.between(-110, 110)).part_way(rng.between(-1, 2), 10),
    hint.slid(rng.between(-110, 110)).part_way(rng.between(8, 11), 10),
  )
  if rng.chance(0.5) { stroke.reversed() } else { stroke }
}

test "a shaky hand that follows the hints gets just the cuts that a steady one does, and wins" {
  set_time_limit(300s)
  var rng = random.new(each(0..6))
  crumb = rng.between(13, 99_999_999)
  (player, hints) =
    (Player(if rng.chance(0.5) { :mouse } else { :finger }, crumb), known_cuts(crumb))
  for _ in hints { player.press("Hint") }
  for hint in hints { player.drag(hint) }
  steady = cuts(player.tab)
  player.press("Clear")
  for hint in hints { player.drag(shakily(edit rng, hint)) }
  expect cuts(player.tab) == steady
  player.press("Stand up!")
  expect news(player.tab)[0] == "Every crumb is home!"
}

test "two hints in one line need a stroke each while they're on show" {
  set_time_limit(120s)
  player = Player.in_kitchen(either_hand())
  tab = player.tab
  for stroke in [upright_cut, level_cut] { player.drag(stroke) }
  for button in ["Bake", "Hint", "Hint", "Hint"] { player.press(button) }
  for stroke in [upright_cut, level_cut] { player.drag(stroke) }
  three = outlines(tab)
  expect three.size == 3 and news(tab) == ["Bram and Moss are under the same piece."]
  player.drag(level_cut)
  expect outlines(tab) == three
  player.drag(line(-4200, 0, 0, 0))
  expect piece_count(tab) == 4
  player.press("Stand up!")
  expect news(tab)[0] == "Every crumb is home!" and tab.count(css(".news .lit")) == 1
}

// Choosing which cut to adjust. These all play the third crumb.
import test_tabs { css }
import ../../rules/plane { Point }
import ../../rules/samples { line }
import ../helpers/player { Hand, Player, either_hand }
import ../helpers/screen { cuts, knob_count, news, piece_count, position, shows_grips, worth }

with test_tabs

const first_cut = line(270, -3200, -370, 3200)

// This begins on the first cut's middle grip.
const second_cut = line(-50, 0, 4200, -1080)

fn with_cuts(count: Int, hand: Hand) -> Player {
  player = Player(hand, 3)
  for cut in [first_cut, second_cut][..count] { player.drag(cut) }
  player
}

fn pick_first(player: Player) {
  player.tap(80, -1280)
  expect shows_grips(player.tab, 0)
}

test "a tap picks a cut, which then slides and stays picked, and only the slide is a step to undo" {
  player = with_cuts(1, either_hand())
  tab = player.tab
  (before, middle) = (cuts(tab), position(tab, "#grip-0-middle"))
  pick_first(player)
  expect cuts(tab) == before and worth(tab) == 3
  player.drag(line(-50, 0, 550, 0))
  expect (position(tab, "#grip-0-middle").x - middle.x - 600).abs() <= 30
  expect piece_count(tab) == 2 and shows_grips(tab, 0)
  player.press("Undo")
  expect cuts(tab) == before and knob_count(tab) == 0
  player.press("Undo")
  expect piece_count(tab) == 1
}

test "after a tap elsewhere, or a hint, a drag from where a grip was draws" {
  player = with_cuts(1, either_hand())
  pick_first(player)
  if each(true, false) { player.tap(-2500, 1500) } else { player.press("Hint") }
  expect knob_count(player.tab) == 0
  player.drag(second_cut)
  expect piece_count(player.tab) == 3
}

test "only the picked cut has grips, and a drag from another's draws and leaves none picked" {
  player = with_cuts(2, either_hand())
  before = cuts(player.tab)
  player.tap(1000, -270)
  expect shows_grips(player.tab, 1)

  // A finger here would be within reach of the second cut's first grip.
  if player.hand == :finger { return }
  player.drag(line(-50, 0, -4200, 0))
  expect piece_count(player.tab) == 4 and cuts(player.tab)[..2] == before
  expect knob_count(player.tab) == 0
}

// The reach is 170 for this mouse, and 425 for this finger.
test "a tap reaches a cut from as far away as a press reaches a grip" {
  (hand, near, far) = each((Hand.mouse, 150, 195), (Hand.finger, 400, 455))
  player = with_cuts(1, hand)
  player.tap(78 - near, -1280)
  expect shows_grips(player.tab, 0)
  player.tap(78 - far, -1280)
  expect knob_count(player.tab) == 0
}

test "a tap within reach of a grip picks another cut that's nearer" {
  player = with_cuts(2, either_hand())
  before = cuts(player.tab)
  pick_first(player)
  player.tap(80, -33)
  expect shows_grips(player.tab, 1) and cuts(player.tab) == before
}

test "a shaky tap picks, but a stroke that comes back to where it began doesn't" {
  player = with_cuts(1, either_hand())
  before = cuts(player.tab)
  player.follow([Point(80, -1280), Point(200, -1200)])
  expect shows_grips(player.tab, 0)
  player.follow([Point(80, -1280), Point(2000, -1280), Point(80, -1280)])
  expect knob_count(player.tab) == 0 and cuts(player.tab) == before
}

test "a cut stays picked through a missed lift" {
  player = with_cuts(1, either_hand())
  pick_first(player)
  player.press("Stand up!")
  expect news(player.tab)[0] != "Every crumb is home!" and knob_count(player.tab) == 0
  if each(true, false) { player.press("Back to cutting") } else { player.tap(-2500, 1500) }
  expect shows_grips(player.tab, 0)
}

test "a cut that's slid off the crumb doesn't pass its grips to the next" {
  player = with_cuts(2, either_hand())
  pick_first(player)
  player.follow([Point(-50, 0), Point(-4500, 0), Point(-400, 0)])
  expect piece_count(player.tab) == 3 and shows_grips(player.tab, 0)
  middle = position(player.tab, "#grip-0-middle")
  player.follow([middle, Point(-4500, middle.y)])
  expect piece_count(player.tab) == 2 and knob_count(player.tab) == 0
}

test "Redo, Clear and another crumb leave none picked, and picking loses nothing to redo" {
  player = with_cuts(2, :mouse)
  tab = player.tab
  player.press("Undo")
  pick_first(player)
  player.press("Redo")
  expect piece_count(tab) == 3 and knob_count(tab) == 0
  pick_first(player)
  player.press("Clear")
  player.press("Undo")
  expect piece_count(tab) == 3 and knob_count(tab) == 0
  pick_first(player)
  player.press("All crumbs")
  player.press(css(".jar:first-child"))
  player.drag(first_cut)
  expect piece_count(tab) == 2 and knob_count(tab) == 0
}

test "a hint in the middle of a slide lets go of the cut, and Escape keeps it picked" {
  player = with_cuts(1, :mouse)
  before = cuts(player.tab)
  pick_first(player)
  player.begin_drag(line(-50, 0, 550, 0))
  expect cuts(player.tab) != before
  (key, knobs) = each(("h", 0), ("escape", 3))
  player.tab.press(key)
  player.let_go()
  expect cuts(player.tab) == before and knob_count(player.tab) == knobs
}

test "a grip that's been clicked answers to the keys, until its cut is no longer picked" {
  player = with_cuts(1, either_hand())
  pick_first(player)
  player.tap(-50, 0)
  before = cuts(player.tab)
  player.tab.press("right")
  moved = cuts(player.tab)
  player.tap(-2500, 1500)
  player.tab.press("right")
  expect moved != before and cuts(player.tab) == moved
}

test "after a first cut, the page says how to adjust it, with no need to scroll" {
  (hand, width, height) = each(
    (Hand.mouse, 1280, 800),
    (Hand.finger, 390, 800),
    (Hand.finger, 375, 667),
    (Hand.finger, 800, 390),
  )
  player = with_cuts(0, hand)
  (tab, tip) = (player.tab, css(".news small"))
  tab.resize(width, height)
  expect tab.texts(tip) == ["Drag across the crumb to cut it."]
  player.drag(first_cut)
  expect tab.texts(tip) == ["To adjust a cut, click or tap it."]
  box = tab.bounding_box(tip)
  expect box.y >= 0.0 and box.y + box.height <= F64(height)
  pick_first(player)
  expect tab.texts(tip) == ["Drag a grip to swing or slide this cut."]
}

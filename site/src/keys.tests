import test_tabs { css, open_tab, wait }
import ./page_tests/helpers/player { Player }
import ./page_tests/helpers/screen {
  cuts, knob_count, news, piece_count, position, shows_grips, title, worth,
}
import ./rules/plane { Point }
import ./rules/samples { line }

with test_tabs

test "the first crumb can be won by the keyboard alone" {
  tab = open_tab("/")
  tab.set_frame_rate(5)
  tab.press("c")
  expect tab.is_focused("Cut 1, middle") and news(tab) == ["Bram's piece leans to the left."]
  for _ in 0..3 { tab.press("shift+right") }
  expect news(tab) == ["Every piece balances. Up they get!"]
  tab.press("s")
  tab.press("control+z")
  wait(3s)
  expect news(tab)[0] == "Every crumb is home!"
  tab.press("s")
  expect title(tab) == ["Heavy Fruit"]
}

test "C cuts until everyone has a piece, and Delete removes the cut that has the focus" {
  tab = open_tab("/?crumb=5")
  for _ in 0..4 { tab.press("c") }
  expect piece_count(tab) == 3
  first = position(tab, "#grip-0-middle")
  tab.press("delete")
  expect piece_count(tab) == 2 and position(tab, "#grip-0-middle") == first
}

// In each of these, the line between two villagers crosses their piece in more than one place, or
// runs mostly through another piece.
test "C gives everyone one piece, with none left over, on crumbs that have awkward pieces" {
  tab = open_tab("/?crumb={each(1573, 336)}")
  for _ in 0..8 { tab.press("c") }
  expect news(tab) == ["Everyone has one piece. Will they balance?"]
}

test "a held arrow key stops at the crumb's edge, and is one step to undo" {
  tab = open_tab("/")
  tab.press("c")
  start = position(tab, "#grip-0-middle")
  tab.key_down("right")
  for _ in 0..90 { tab.key_repeat("right") }
  tab.key_up("right")
  expect piece_count(tab) == 2 and position(tab, "#grip-0-middle").x > 3000
  tab.press("control+z")
  expect position(tab, "#grip-0-middle") == start
}

// This close to the edge, there's room for a small step but not for a large one.
test "a held key whose first step was refused is still its own step to undo" {
  player = Player.watching("/")
  tab = player.tab
  player.drag(line(3480, -3000, 3480, 3000))
  before = cuts(tab)
  tab.focus("Cut 1, middle")
  tab.key_down("shift")
  tab.key_down("right")
  expect cuts(tab) == before
  tab.key_up("shift")
  tab.key_repeat("right")
  tab.key_up("right")
  expect cuts(tab) != before
  tab.press("control+z")
  expect cuts(tab) == before
}

test "a held key that was pressed with Ctrl, Alt or Meta is still its own step to undo" {
  modifier = each("control", "alt", "meta")
  tab = open_tab("/")
  tab.press("c")
  expect position(tab, "#grip-0-middle") == Point(698, 144)
  tab.press("right")
  expect position(tab, "#grip-0-middle") == Point(738, 147)
  tab.key_down(modifier)
  tab.key_down("right")
  tab.key_up(modifier)
  for _ in 0..2 { tab.key_repeat("right") }
  tab.key_up("right")
  expect position(tab, "#grip-0-middle") == Point(818, 153)
  tab.press("control+z")
  expect position(tab, "#grip-0-middle") == Point(738, 147)
  tab.press("control+z")
  expect position(tab, "#grip-0-middle") == Point(698, 144)
}

test "a held H gives one hint, and D costs nothing in a lesson" {
  tab = open_tab("/?crumb=3")
  tab.press("d")
  expect worth(tab) == 3
  tab.key_down("h")
  tab.key_repeat("h")
  expect tab.count(css(".hint")) == 1
}

test "Escape abandons a drag, and so does standing up" {
  player = Player.watching("/")
  tab = player.tab
  player.begin_drag(line(0, -3000, 0, 3000))
  expect piece_count(tab) == 2
  tab.press(each("escape", "s"))
  player.let_go()
  expect piece_count(tab) == 1
}

test "shortcuts don't reach the game from the pantry" {
  tab = open_tab("/")
  tab.click("All crumbs")
  tab.press("c")
  tab.press("escape")
  expect piece_count(tab) == 1
}

test "Tab and Shift+Tab reach every grip, and each picks its cut" {
  tab = open_tab("/?crumb=3")
  for _ in 0..2 { tab.press("c") }
  expect tab.is_focused("Cut 2, middle") and shows_grips(tab, 1)
  grips = [(0, "start"), (0, "middle"), (0, "end"), (1, "start"), (1, "middle"), (1, "end")]
  for (cut, part) in reverse grips[..4] {
    tab.press("shift+tab")
    expect tab.is_focused("Cut {cut + 1}, {part}") and shows_grips(tab, cut)
  }

  for (cut, part) in grips[1..] {
    tab.press("tab")
    expect tab.is_focused("Cut {cut + 1}, {part}") and shows_grips(tab, cut)
  }

  before = cuts(tab)
  tab.press("down")
  expect cuts(tab)[0] == before[0] and cuts(tab)[1] != before[1] and shows_grips(tab, 1)
  tab.press("delete")
  expect cuts(tab) == before[..1] and knob_count(tab) == 0
}

test "a key that leaves no cut picked takes the focus off its grip, and Tab brings it back" {
  tab = open_tab("/?crumb=3")
  for _ in 0..2 { tab.press("c") }
  tab.focus("Cut 1, middle")
  tab.press(each("h", "control+z", "control+shift+z", "delete"))
  expect knob_count(tab) == 0 and tab.is_focused(css("#cuts"))
  before = cuts(tab)
  tab.press("right")
  tab.press("delete")
  expect cuts(tab) == before
  tab.press("tab")
  expect tab.is_focused("Cut 1, start") and shows_grips(tab, 0)
}

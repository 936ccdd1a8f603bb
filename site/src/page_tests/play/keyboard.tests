// Playing by keyboard. What a held key means for Undo is in undo.tests.
import test_tabs { css, open_tab, wait }
import ../../rules/samples { line }
import ../helpers/player { Player }
import ../helpers/screen {
  cuts, knob_count, news, piece_count, position, shows_grips, title, worth,
}

with test_tabs

// This is README.md's first win.
test "the first crumb can be won by the keyboard alone" {
  tab = open_tab(each("/", "/?crumb=1"))
  tab.set_frame_rate(5)
  tab.press("c")
  expect tab.is_focused("Cut 1, middle") and news(tab) == ["Bram's piece leans to the left."]
  for _ in 0..3 { tab.press("shift+right") }
  expect news(tab) == ["Every piece balances. Up they get!"]
  tab.press("s")
  tab.press("control+z")
  wait(3s)
  expect news(tab) == ["Every crumb is home!", "Three stars, for needing no help."]
  tab.press("s")
  expect title(tab) == ["Heavy Fruit"]
}

test "C cuts until everyone has a piece, and Delete removes the cut that has the focus" {
  tab = open_tab("/?crumb=5")
  for _ in 0..4 { tab.press("c") }
  expect piece_count(tab) == 3
  first = position(tab, "#grip-0-middle")
  tab.press("delete")
  expect piece_count(tab) == 2 and position(tab, "#grip-0-middle") == first
}

// In each of these, the line between two villagers crosses their piece in more than one place, or
// runs mostly through another piece.
test "C gives everyone one piece, with none left over, on crumbs that have awkward pieces" {
  tab = open_tab("/?crumb={each(1573, 336)}")
  for _ in 0..8 { tab.press("c") }
  expect news(tab) == ["Everyone has one piece. Will they balance?"]
}

test "a held H gives one hint, and D costs nothing in a lesson" {
  tab = open_tab("/?crumb=3")
  tab.press("d")
  expect worth(tab) == 3
  tab.key_down("h")
  tab.key_repeat("h")
  expect tab.count(css(".hint")) == 1
}

test "Escape abandons a drag, and so does standing up" {
  player = Player.watching("/")
  tab = player.tab
  player.begin_drag(line(0, -3000, 0, 3000))
  expect piece_count(tab) == 2
  tab.press(each("escape", "s"))
  player.let_go()
  expect piece_count(tab) == 1
}

test "shortcuts don't reach the game from the pantry" {
  tab = open_tab("/")
  tab.click("All crumbs")
  tab.press("c")
  tab.press("escape")
  expect piece_count(tab) == 1
}

test "Tab and Shift+Tab reach every grip, and each picks its cut" {
  tab = open_tab("/?crumb=3")
  for _ in 0..2 { tab.press("c") }
  expect tab.is_focused("Cut 2, middle") and shows_grips(tab, 1)
  grips = [(0, "start"), (0, "middle"), (0, "end"), (1, "start"), (1, "middle"), (1, "end")]
  for (cut, part) in reverse grips[..4] {
    tab.press("shift+tab")
    expect tab.is_focused("Cut {cut + 1}, {part}") and shows_grips(tab, cut)
  }

  for (cut, part) in grips[1..] {
    tab.press("tab")
    expect tab.is_focused("Cut {cut + 1}, {part}") and shows_grips(tab, cut)
  }

  before = cuts(tab)
  tab.press("down")
  expect cuts(tab)[0] == before[0] and cuts(tab)[1] != before[1] and shows_grips(tab, 1)
  tab.press("delete")
  expect cuts(tab) == before[..1] and knob_count(tab) == 0
}

test "a key that leaves no cut picked takes the focus off its grip, and Tab brings it back" {
  tab = open_tab("/?crumb=3")
  for _ in 0..2 { tab.press("c") }
  tab.focus("Cut 1, middle")
  tab.press(each("h", "control+z", "control+shift+z", "delete"))
  expect knob_count(tab) == 0 and tab.is_focused(css("#cuts"))
  before = cuts(tab)
  tab.press("right")
  tab.press("delete")
  expect cuts(tab) == before
  tab.press("tab")
  expect tab.is_focused("Cut 1, start") and shows_grips(tab, 0)
}

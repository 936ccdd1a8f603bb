// The kitchen, by keyboard.
import test_tabs { BrowserTab, css, open_tab }
import ../../levels/examples { stand_at, upright_cut }
import ../../rules/plane { Point }
import ../../rules/samples { line }
import ../helpers/player { Player, either_hand }
import ../helpers/screen { bearers, cuts, fillings, news, no_room, piece_count, ready, shows_grips }

with test_tabs

fn tab_to(tab: BrowserTab, target: Str) {
  for _ in 0..60 {
    if tab.is_focused(target) { return }
    tab.press("tab")
  }

  panic("Tab never reaches {target}")
}

fn choose(tab: BrowserTab, targets: [Str]) {
  for target in targets {
    tab_to(tab, target)
    tab.press("enter")
  }
}

const in_the_pantry = css(".pantry .primary")

test "a crumb can be baked by the keyboard alone, and the draft is still there afterward" {
  tab = open_tab("/")
  choose(tab, ["All crumbs", in_the_pantry])
  tab.press("c")
  expect piece_count(tab) == 2 and tab.is_focused("Cut 1, middle") and shows_grips(tab, 0)
  (cut, places) = (cuts(tab), bearers(tab))
  choose(tab, ["Raisin", "Add a raisin"])
  expect tab.is_focused("Filling 1, raisin") and bearers(tab) != places
  start = fillings(tab)[0]
  tab.press("right")
  tab.press("shift+up")
  expect fillings(tab) == [start.plus(Point(40, -200))]
  tab.press("delete")
  expect fillings(tab).is_empty() and bearers(tab) == places and news(tab) == [ready]
  choose(tab, ["Bake"])
  expect tab.texts(css("h2")) == ["A Homemade Crumb"] and bearers(tab) == places
  choose(tab, ["All crumbs", in_the_pantry])
  expect cuts(tab) == cut
}

test "Tab reaches each filling, and Delete removes only the one that had the focus" {
  tab = open_tab("/?kitchen")
  choose(tab, ["Large hole", "Add a large hole", "Small hole", "Add a small hole"])
  choose(tab, ["Raisin", "Add a raisin", "Knife"])
  three = fillings(tab)
  for target in ["Filling 3, raisin", "Filling 1, large hole", "Filling 2, small hole"] {
    tab_to(tab, target)
  }

  for key in ["delete", "delete", "left"] { tab.press(key) }
  expect fillings(tab) == [three[0], three[2]]
  tab.press("control+z")
  expect fillings(tab) == three
  tab.press("control+shift+z")
  expect fillings(tab) == [three[0], three[2]]
}

test "a held arrow key stops a filling short of the rim, and each held key is one step to undo" {
  player = Player.in_kitchen(:mouse)
  tab = player.tab
  player.add_filling("Raisin", 2600, 0)
  tab.focus("Filling 1, raisin")
  tab.press("down")
  start = fillings(tab)
  tab.key_down("right")
  for _ in 0..20 { tab.key_repeat("right") }
  tab.key_up("right")
  expect 3100 < fillings(tab)[0].x < 3200 and news(tab)[1] == no_room
  tab.press("control+z")
  expect fillings(tab) == start
}

test "C stops at seven pieces, and the arrow keys and Delete work on its cuts" {
  tab = open_tab("/?kitchen")
  for _ in 0..7 { tab.press("c") }
  expect piece_count(tab) == 7 and news(tab)[1] == "There are only seven villagers."
  before = cuts(tab)
  for key in ["shift+right", "shift+down"] { tab.press(key) }
  expect cuts(tab)[..5] == before[..5] and cuts(tab)[5] != before[5]
  tab.press("delete")
  expect cuts(tab) == before[..5]
}

test "typing the name triggers no shortcuts" {
  tab = open_tab("/?kitchen")
  tab.press("c")
  before = cuts(tab)
  tab.type("Name", "crusts, cheddar and ham")
  for key in ["c", "backspace", "left", "delete", "control+z", "control+shift+z", "enter"] {
    tab.press(key)
  }

  expect cuts(tab) == before and tab.texts(css("h2")) == ["The Kitchen"]
}

test "nothing that's clicked or pressed at random breaks the kitchen" {
  set_time_limit(120s)
  tab = open_tab("/?kitchen")
  tab.set_frame_rate(2)
  tab.press("c")
  choose(tab, ["Large hole", "Add a large hole"])
  tab.run_random_steps(60)
}

test "Escape abandons a stroke or a filling's drag, and neither is a step for Undo" {
  set_time_limit(120s)
  player = Player.in_kitchen(either_hand())
  tab = player.tab
  player.begin_drag(upright_cut)
  expect piece_count(tab) == 2
  tab.press("escape")
  player.let_go()
  expect piece_count(tab) == 1 and tab.is_disabled("Undo")
  player.add_filling("Raisin", -2000, 0)
  player.begin_drag(line(-2000, 0, 2000, 0))
  expect stand_at(fillings(tab), [(2000, 0)])
  tab.press("escape")
  player.let_go()
  expect stand_at(fillings(tab), [(-2000, 0)])
  player.press("Undo")
  expect fillings(tab).is_empty() and tab.is_disabled("Undo")
}

// Adding and moving fillings, by mouse and by finger.
import test_tabs { css }
import ./levels/examples {
  bun_name, seven_places, short_cuts, six_strokes, stand_at, twelve_raisins, upright_cut,
}
import ./page_tests/helpers/player { Player, either_hand }
import ./page_tests/helpers/screen {
  bearers, expect_in_view, fillings, needs_a_cut, news, no_room, piece_count, position, ready,
}
import ./rules/plane { Point }
import ./rules/samples { line }

with test_tabs

pub fn make_the_bun(player: Player) {
  player.drag(upright_cut)
  player.add_filling("Raisin", -2500, -900)
  expect stand_at(bearers(player.tab), [(-1638, -174), (1590, 77)])
  player.add_filling("Large hole", 2400, -500)
  expect stand_at(bearers(player.tab), [(-1638, -174), (1482, 154)])
}

// Asks for each hint in turn, draws along it as it's shown, and stands up.
fn win_by_the_hints(player: Player) {
  while player.tab.is_enabled("Hint") {
    player.press("Hint")
    path = player.tab.attribute(css(".hint:last-of-type"), "d") else panic("there's no hint")
    [x1, y1, x2, y2] =
      path[1..].words().list().filter_map(word => word.to_int()) else panic("{path}")
    player.drag(line(x1, y1, x2, y2))
  }

  player.press("Stand up!")
  expect news(player.tab)[0] == "Every crumb is home!"
}

test "the villagers follow a filling as it's dragged, and one Undo puts them back" {
  set_time_limit(120s)
  player = Player.in_kitchen(either_hand())
  tab = player.tab
  make_the_bun(player)
  (before, places) = (bearers(tab), fillings(tab))
  player.hold([Point(-2500, -900), Point(0, 1000)])
  expect stand_at(bearers(tab), [(-1428, -3), (1386, 215)])
  player.let_go()
  expect stand_at(bearers(tab), [(-1428, -3), (1386, 215)]) and piece_count(tab) == 2
  player.press("Undo")
  expect bearers(tab) == before and fillings(tab) == places
}

test "another shape starts empty and uncut, with its own dough, and one Undo brings all back" {
  set_time_limit(120s)
  player = Player.in_kitchen(either_hand())
  tab = player.tab
  make_the_bun(player)
  (before, places) = (bearers(tab), fillings(tab))
  player.press("Change shape")
  expect tab.count(css(".jar")) == 12 and tab.texts(css(".jar[aria-current]")) == ["First Bite"]
  player.press("Cold Toast")
  expect tab.texts(css(".shape p")) == ["Shape: Cold Toast"]
    and tab.count(css(".dough-golden")) == 1
  expect fillings(tab).is_empty()
    and tab.count(css("#surface .raisin")) == 0
    and news(tab) == [needs_a_cut]
  player.press("Undo")
  expect tab.texts(css(".shape p")) == ["Shape: First Bite"] and tab.count(css(".dough-white")) == 1
  expect bearers(tab) == before and fillings(tab) == places
  player.press("Redo")
  player.press("Knife")
  player.drag(upright_cut)
  shape = tab.attribute(css("#surface .dough"), "d")
  player.press("Bake")
  expect tab.attribute(css("#surface .dough"), "d") == shape
    and tab.count(css(".dough-golden")) == 1
}

test "a friend who opens the link gets the crumb that the kitchen showed" {
  set_time_limit(120s)
  player = Player.in_kitchen(either_hand())
  make_the_bun(player)
  player.tab.type("Name", bun_name)
  expect piece_count(player.tab) == 2
  (shown, raisin) = (bearers(player.tab), player.tab.attribute(css("#surface .raisin"), "d"))
  player.press("Bake")
  friend = Player.at(player.tab.address(), player.hand, browser: "friend")
  expect friend.tab.texts(css("h2")) == [bun_name] and bearers(friend.tab) == shown
  expect friend.tab.attribute(css("#surface .raisin"), "d") == raisin
    and piece_count(friend.tab) == 1
  friend.drag(upright_cut)
  friend.press("Stand up!")
  expect news(friend.tab) == ["Every crumb is home!", "Three stars, for needing no help."]
}

test "a filling needs room, and is removed by dragging it off the crumb" {
  set_time_limit(120s)
  player = Player.in_kitchen(either_hand())
  tab = player.tab
  player.add_filling("Raisin", 3200, 0)
  expect news(tab) == [needs_a_cut, no_room]
    and fillings(tab).is_empty()
    and tab.is_disabled("Undo")
  for (x, y) in [(3000, 0), (-2500, -900)] { player.tap(x, y) }
  expect news(tab) == [needs_a_cut] and stand_at(fillings(tab), [(3000, 0), (-2500, -900)])
  player.tap(-1700, -900)
  expect news(tab) == [needs_a_cut, no_room] and fillings(tab).size == 2
  player.tap(-1600, -900)
  three = fillings(tab)
  expect stand_at(three, [(3000, 0), (-2500, -900), (-1600, -900)])
  player.drag(line(-1600, -900, -1700, -900))
  expect news(tab) == [needs_a_cut, no_room] and fillings(tab) == three
  player.drag(line(-1600, -900, -4200, -3400))
  expect news(tab) == [needs_a_cut] and fillings(tab) == three[..2]
  player.press("Undo")
  expect fillings(tab) == three
  player.press("Undo")
  expect fillings(tab) == three[..2]
}

test "a villager over a hole or by a raisin is named and marked, but a hole on the cut is fair" {
  set_time_limit(120s)
  player = Player.in_kitchen(either_hand())
  tab = player.tab
  player.drag(upright_cut)
  player.add_filling("Large hole", 1700, 100)
  expect news(tab) == ["Pip has no room to stand."] and tab.is_disabled("Bake")
  expect stand_at([position(tab, ".cramped")], [(1575, 74)])
    and tab.texts(css(".cramped")) == ["Pip"]
  player.press("Undo")
  player.add_filling("Raisin", -1500, 0)
  expect news(tab) == ["Bram has no room to stand."] and tab.is_disabled("Bake")
  expect position(tab, ".cramped").x < 0 and tab.texts(css(".cramped")) == ["Bram"]
  player.press("Undo")
  player.add_filling("Small hole", 0, 1000)
  expect stand_at(bearers(tab), [(-1546, -96), (1620, 58)]) and news(tab) == [ready]
  player.press("Bake")
  win_by_the_hints(player)
}

test "cuts that can't be traced say so, and don't bake" {
  player = Player.in_kitchen(:mouse)
  for stroke in short_cuts { player.drag(stroke) }
  player.add_filling("Large hole", 0, -1600)
  expect news(player.tab) == ["These cuts can't be traced. Move one a little."]
  expect player.tab.is_disabled("Bake") and player.tab.count(css(".cramped")) == 0
}

test "seven pieces, twelve fillings and forty code points bake, and are won by six hints" {
  set_time_limit(120s)
  player = Player.in_kitchen(:mouse)
  tab = player.tab
  for stroke in six_strokes { player.drag(stroke) }
  player.press("Raisin")
  for filling in twelve_raisins { player.tap(filling.center.x, filling.center.y) }
  player.tap(-800, -500)
  expect news(tab) == [ready, "Twelve fillings is the most."] and fillings(tab).size == 12
  tab.type("Name", "🍞".repeat(40))
  player.press("Bake")
  expect tab.address().size <= "/?crumb=".size + 500 and tab.texts(css("h2")) == ["🍞".repeat(40)]
  expect stand_at(bearers(tab), seven_places)
  win_by_the_hints(player)
}

test "only the knife cuts, and it cuts through a filling and doesn't move it" {
  player = Player.in_kitchen(:mouse)
  player.add_filling("Raisin", 0, -1500)
  player.drag(line(1500, -3400, 1500, 3400))
  expect piece_count(player.tab) == 1 and fillings(player.tab).size == 1
  player.press("Knife")
  player.drag(line(0, -1500, 0, 3400))
  player.tap(2000, 1000)
  expect piece_count(player.tab) == 2 and stand_at(fillings(player.tab), [(0, -1500)])
  player.press("Clear")
  expect piece_count(player.tab) == 1 and fillings(player.tab).size == 1
}

test "a second finger can't disturb a filling's drag, and an interrupted drag changes nothing" {
  player = Player.in_kitchen(:finger)
  tab = player.tab
  make_the_bun(player)
  before = fillings(tab)
  player.hold([Point(-2500, -900), Point(-2000, 1000)])
  tab.finger_down(css(".board"), 2400.0, -500.0, finger: 2)
  tab.finger_move(css(".board"), 1000.0, 1000.0, finger: 2)
  tab.finger_up(finger: 2)
  expect stand_at(fillings(tab), [(-2000, 1000), (2400, -500)])
  tab.cancel_touch()
  expect fillings(tab) == before and stand_at(bearers(tab), [(-1638, -174), (1482, 154)])
}

test "the board, the tools, the message and Bake are in view together, and the board stays put" {
  set_time_limit(120s)
  player = Player.in_kitchen(either_hand())
  (tab, width) = (player.tab, if player.hand == :finger { 390.0 } else { 1280.0 })
  place = tab.bounding_box(css(".board"))
  player.add_filling("Raisin", 3200, 0)
  for box in tab.bounding_boxes(css(".board, .tool, .news, .main")) {
    expect box.x >= 0.0
      and box.x + box.width <= width
      and box.y >= 0.0
      and box.y + box.height <= 800.0
  }

  tab.type("Name", "🍞".repeat(40))
  expect tab.bounding_box(css(".board")) == place and not tab.overflows_horizontally(css("html"))
}

test "they're in view on a phone that's held sideways too, even with the longest message" {
  set_time_limit(120s)
  player = Player.in_kitchen(either_hand())
  tab = player.tab
  tab.resize(844, 390)
  expect_in_view(tab, ".board, .tool, .news, .main", 844, 390)
  for stroke in short_cuts { player.drag(stroke) }
  player.add_filling("Large hole", 0, -1600)
  expect news(tab) == ["These cuts can't be traced. Move one a little."]
  expect_in_view(tab, ".heading, .board, .tool, .news, .main", 844, 390)
  expect not tab.overflows_horizontally(css("html"))

  // Bake covers nothing, and stays in view when the browser's bars take more room.
  steps = tab.bounding_box(css(".tools"))
  expect steps.y + steps.height <= tab.bounding_box(css(".finish")).y
  tab.resize(844, 340)
  expect_in_view(tab, ".board, .main", 844, 340)
}

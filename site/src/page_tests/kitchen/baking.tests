// The draft's shape and name, how long it lasts, and what it takes to bake it.
import test_tabs { css, open_tab }
import ../../levels/examples {
  bun_name, raisin, seven_places, short_cuts, six_strokes, stand_at, twelve_raisins, upright_cut,
}
import ../helpers/player { Player, either_hand }
import ../helpers/screen {
  bearers, fillings, needs_a_cut, news, piece_count, position, ready, worth,
}

with test_tabs

test "another shape starts empty and uncut, with its own dough, and one Undo brings all back" {
  set_time_limit(120s)
  player = Player.in_kitchen(either_hand())
  tab = player.tab
  player.make_the_bun()
  (before, places) = (bearers(tab), fillings(tab))
  player.press("Change shape")
  expect tab.count(css(".jar")) == 12 and tab.texts(css(".jar[aria-current]")) == ["First Bite"]
  player.press("Cold Toast")
  expect tab.texts(css(".shape p")) == ["Shape: Cold Toast"]
    and tab.count(css(".dough-golden")) == 1
  expect fillings(tab).is_empty()
    and tab.count(css("#surface .raisin")) == 0
    and news(tab) == [needs_a_cut]
  player.press("Undo")
  expect tab.texts(css(".shape p")) == ["Shape: First Bite"] and tab.count(css(".dough-white")) == 1
  expect bearers(tab) == before and fillings(tab) == places
  player.press("Redo")
  player.press("Knife")
  player.drag(upright_cut)
  shape = tab.attribute(css("#surface .dough"), "d")
  player.press("Bake")
  expect tab.attribute(css("#surface .dough"), "d") == shape
    and tab.count(css(".dough-golden")) == 1
}

test "the name is cut off at forty code points" {
  tab = open_tab("/?kitchen")
  tab.type("Name", "🍞".repeat(39) + "abc")
  expect tab.value("Name") == "🍞".repeat(39) + "a"
}

test "the draft outlasts baking and playing, but not a reload, and bakes afresh each time" {
  player = Player.in_kitchen(:mouse)
  tab = player.tab
  player.drag(upright_cut)
  tab.type("Name", bun_name)
  player.press("Bake")
  player.press("Hint")
  player.drag(upright_cut)
  tab.back()
  expect piece_count(tab) == 2 and tab.value("Name") == bun_name
  player.press("Bake")
  expect piece_count(tab) == 1 and worth(tab) == 3
  tab.back()
  tab.reload()
  expect piece_count(tab) == 1 and tab.value("Name") == "" and news(tab) == [needs_a_cut]
}

test "leaving the kitchen abandons a drag, and what it last refused is forgotten" {
  player = Player.in_kitchen(:mouse)
  tab = player.tab
  player.press("Raisin")
  player.tap(3200, 0)
  expect news(tab).size == 2
  tab.back()
  tab.forward()
  expect news(tab) == [needs_a_cut]
  player.press("Knife")
  player.begin_drag(upright_cut)
  tab.back()
  player.let_go()
  tab.forward()
  expect news(tab) == [needs_a_cut] and tab.is_disabled("Undo")
}

test "a friend who opens the link gets the crumb that the kitchen showed" {
  set_time_limit(120s)
  player = Player.in_kitchen(either_hand())
  player.make_the_bun()
  player.tab.type("Name", bun_name)
  expect piece_count(player.tab) == 2
  (shown, raisin) = (bearers(player.tab), player.tab.attribute(css("#surface .raisin"), "d"))
  player.press("Bake")
  friend = Player.at(player.tab.address(), player.hand, browser: "friend")
  expect friend.tab.texts(css("h2")) == [bun_name] and bearers(friend.tab) == shown
  expect friend.tab.attribute(css("#surface .raisin"), "d") == raisin
    and piece_count(friend.tab) == 1
  friend.drag(upright_cut)
  friend.press("Stand up!")
  expect news(friend.tab) == ["Every crumb is home!", "Three stars, for needing no help."]
}

test "a villager over a hole or by a raisin is named and marked, but a hole on the cut is fair" {
  set_time_limit(120s)
  player = Player.in_kitchen(either_hand())
  tab = player.tab
  player.drag(upright_cut)
  player.add_filling("Large hole", 1700, 100)
  expect news(tab) == ["Pip has no room to stand."] and tab.is_disabled("Bake")
  expect stand_at([position(tab, ".cramped")], [(1575, 74)])
    and tab.texts(css(".cramped")) == ["Pip"]
  player.press("Undo")
  player.add_filling("Raisin", -1500, 0)
  expect news(tab) == ["Bram has no room to stand."] and tab.is_disabled("Bake")
  expect position(tab, ".cramped").x < 0 and tab.texts(css(".cramped")) == ["Bram"]
  player.press("Undo")
  player.add_filling("Small hole", 0, 1000)
  expect stand_at(bearers(tab), [(-1546, -96), (1620, 58)]) and news(tab) == [ready]
  player.press("Bake")
  player.win_by_the_hints()
}

test "cuts that can't be traced say so, and don't bake" {
  player = Player.in_kitchen(:mouse)
  for stroke in short_cuts { player.drag(stroke) }
  player.add_filling("Large hole", 0, -1600)
  expect news(player.tab) == ["These cuts can't be traced. Move one a little."]
  expect player.tab.is_disabled("Bake") and player.tab.count(css(".cramped")) == 0
}

test "seven pieces, twelve fillings and forty code points bake, and are won by six hints" {
  set_time_limit(120s)
  player = Player.in_kitchen(:mouse)
  tab = player.tab
  for stroke in six_strokes { player.drag(stroke) }
  player.press("Raisin")
  for filling in twelve_raisins { player.tap(filling.center.x, filling.center.y) }
  player.tap(-800, -500)
  expect news(tab) == [ready, "Twelve fillings is the most."] and fillings(tab).size == 12
  tab.type("Name", "🍞".repeat(40))
  player.press("Bake")
  expect tab.address().size <= "/?crumb=".size + 500 and tab.texts(css("h2")) == ["🍞".repeat(40)]
  expect stand_at(bearers(tab), seven_places)
  player.win_by_the_hints()
}

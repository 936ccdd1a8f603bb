// The kitchen, by mouse and by finger.
import test_tabs { css, open_tab }
import ./levels/examples { bun_name, six_strokes, stand_at, upright_cut }
import ./page_tests/helpers/player { Player, either_hand }
import ./page_tests/helpers/screen {
  bearers, cuts, needs_a_cut, news, piece_count, ready, shows_grips, worth,
}
import ./rules/samples { line }

with test_tabs

test "the kitchen starts with one villager, and a cut makes two and can be baked" {
  player = Player.in_kitchen(either_hand())
  tab = player.tab
  expect stand_at(bearers(tab), [(42, 3)])
    and news(tab) == [needs_a_cut]
    and tab.is_disabled("Bake")
  player.begin_drag(upright_cut)
  expect stand_at(bearers(tab), [(-1517, -73), (1590, 77)])
  player.let_go()
  shown = bearers(tab)
  expect stand_at(shown, [(-1517, -73), (1590, 77)]) and news(tab) == [ready]
  player.press("Bake")
  expect tab.texts(css(".number")) == ["Homemade crumb"]
    and tab.texts(css("h2")) == ["A Homemade Crumb"]
  expect bearers(tab) == shown and piece_count(tab) == 1
}

test "the knife picks a cut, slides it, and takes it back off the edge" {
  player = Player.in_kitchen(either_hand())
  tab = player.tab
  player.drag(upright_cut)
  player.tap(0, -1200)
  expect shows_grips(tab, 0)
  player.drag(line(0, 0, 3200, 0))
  expect news(tab) == ["Pip has no room to stand."] and tab.is_disabled("Bake")
  expect tab.texts(css(".cramped .name")) == ["Pip"] and tab.count(css(".alarm")) == 1
  player.drag(line(3200, 0, 4500, 0))
  expect news(tab) == [needs_a_cut]
  for _ in 0..2 { player.press("Undo") }
  expect stand_at(bearers(tab), [(-1517, -73), (1590, 77)]) and tab.count(css(".alarm")) == 0
}

test "an eighth piece is refused, and is no step to undo" {
  player = Player.in_kitchen(:mouse)
  for stroke in six_strokes { player.drag(stroke) }
  before = cuts(player.tab)
  player.drag(line(2300, 0, 4200, 0))
  expect cuts(player.tab) == before and news(player.tab)[1] == "There are only seven villagers."
  player.press("Undo")
  expect cuts(player.tab) == before[..5] and news(player.tab).size == 1
}

test "the name is cut off at forty code points" {
  tab = open_tab("/?kitchen")
  tab.type("Name", "🍞".repeat(39) + "abc")
  expect tab.value("Name") == "🍞".repeat(39) + "a"
}

test "the draft outlasts baking and playing, but not a reload, and bakes afresh each time" {
  player = Player.in_kitchen(:mouse)
  tab = player.tab
  player.drag(upright_cut)
  tab.type("Name", bun_name)
  player.press("Bake")
  player.press("Hint")
  player.drag(upright_cut)
  tab.back()
  expect piece_count(tab) == 2 and tab.value("Name") == bun_name
  player.press("Bake")
  expect piece_count(tab) == 1 and worth(tab) == 3
  tab.back()
  tab.reload()
  expect piece_count(tab) == 1 and tab.value("Name") == "" and news(tab) == [needs_a_cut]
}

test "a crumb that was being played is left as it was by a visit to the kitchen" {
  player = Player(:mouse, 5)
  tab = player.tab
  player.drag(line(1000, -3400, 1000, 3400))
  before = cuts(tab)
  player.go_to_kitchen()
  for key in ["h", "d", "s"] { tab.press(key) }
  player.drag(upright_cut)
  if each(true, false) { tab.back() } else { player.choose(5) }

  expect cuts(tab) == before and worth(tab) == 3
}

test "leaving the kitchen abandons a drag, and what it last refused is forgotten" {
  player = Player.in_kitchen(:mouse)
  tab = player.tab
  player.press("Raisin")
  player.tap(3200, 0)
  expect news(tab).size == 2
  tab.back()
  tab.forward()
  expect news(tab) == [needs_a_cut]
  player.press("Knife")
  player.begin_drag(upright_cut)
  tab.back()
  player.let_go()
  tab.forward()
  expect news(tab) == [needs_a_cut] and tab.is_disabled("Undo")
}

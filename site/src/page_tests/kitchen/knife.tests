// Cutting in the kitchen, by mouse and by finger.
import test_tabs { css }
import ../../levels/examples { six_strokes, stand_at, upright_cut }
import ../../rules/samples { line }
import ../helpers/player { Player, either_hand }
import ../helpers/screen {
  bearers, cuts, fillings, knob_count, needs_a_cut, news, piece_count, position, ready, shows_grips,
}

with test_tabs

test "the kitchen starts with one villager, and a cut makes two and can be baked" {
  player = Player.in_kitchen(either_hand())
  tab = player.tab
  expect stand_at(bearers(tab), [(42, 3)])
    and news(tab) == [needs_a_cut]
    and tab.is_disabled("Bake")
  player.begin_drag(upright_cut)
  expect stand_at(bearers(tab), [(-1517, -73), (1590, 77)])
  player.let_go()
  shown = bearers(tab)
  expect stand_at(shown, [(-1517, -73), (1590, 77)]) and news(tab) == [ready]
  player.press("Bake")
  expect tab.texts(css(".number")) == ["Homemade crumb"]
    and tab.texts(css("h2")) == ["A Homemade Crumb"]
  expect bearers(tab) == shown and piece_count(tab) == 1
}

test "the knife picks a cut, slides it, and takes it back off the edge" {
  player = Player.in_kitchen(either_hand())
  tab = player.tab
  player.drag(upright_cut)
  player.tap(0, -1200)
  expect shows_grips(tab, 0)
  player.drag(line(0, 0, 3200, 0))
  expect news(tab) == ["Pip has no room to stand."] and tab.is_disabled("Bake")
  expect tab.texts(css(".cramped .name")) == ["Pip"] and tab.count(css(".alarm")) == 1
  player.drag(line(3200, 0, 4500, 0))
  expect news(tab) == [needs_a_cut]
  for _ in 0..2 { player.press("Undo") }
  expect stand_at(bearers(tab), [(-1517, -73), (1590, 77)]) and tab.count(css(".alarm")) == 0
}

test "an eighth piece is refused, and is no step to undo" {
  player = Player.in_kitchen(:mouse)
  for stroke in six_strokes { player.drag(stroke) }
  before = cuts(player.tab)
  player.drag(line(2300, 0, 4200, 0))
  expect cuts(player.tab) == before and news(player.tab)[1] == "There are only seven villagers."
  player.press("Undo")
  expect cuts(player.tab) == before[..5] and news(player.tab).size == 1
}

test "only the knife cuts, and it cuts through a filling and doesn't move it" {
  player = Player.in_kitchen(:mouse)
  player.add_filling("Raisin", 0, -1500)
  player.drag(line(1500, -3400, 1500, 3400))
  expect piece_count(player.tab) == 1 and fillings(player.tab).size == 1
  player.press("Knife")
  player.drag(line(0, -1500, 0, 3400))
  player.tap(2000, 1000)
  expect piece_count(player.tab) == 2 and stand_at(fillings(player.tab), [(0, -1500)])
  player.press("Clear")
  expect piece_count(player.tab) == 1 and fillings(player.tab).size == 1
}

test "a picked cut's grips answer to any tool, and choosing a tool leaves none picked" {
  set_time_limit(120s)
  player = Player.in_kitchen(either_hand())
  tab = player.tab
  player.drag(upright_cut)
  player.press("Raisin")
  tab.focus("Cut 1, middle")
  player.drag(line(0, 0, 800, 0))
  expect (position(tab, "#grip-0-middle").x - 800).abs() <= 1
  expect shows_grips(tab, 0) and fillings(tab).is_empty()
  player.drag(line(-2000, -3400, -2000, 3400))
  expect piece_count(tab) == 2 and fillings(tab).is_empty() and knob_count(tab) == 0
  tab.focus("Cut 1, middle")
  expect shows_grips(tab, 0)
  player.press("Knife")
  expect knob_count(tab) == 0
}

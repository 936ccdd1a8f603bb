// Adding and moving fillings, by mouse and by finger.
import test_tabs { css }
import ../../levels/examples { stand_at }
import ../../rules/plane { Point }
import ../../rules/samples { line }
import ../helpers/player { Player, either_hand }
import ../helpers/screen { bearers, fillings, needs_a_cut, news, no_room, piece_count }

with test_tabs

test "the villagers follow a filling as it's dragged, and one Undo puts them back" {
  set_time_limit(120s)
  player = Player.in_kitchen(either_hand())
  tab = player.tab
  player.make_the_bun()
  (before, places) = (bearers(tab), fillings(tab))
  player.hold([Point(-2500, -900), Point(0, 1000)])
  expect stand_at(bearers(tab), [(-1428, -3), (1386, 215)])
  player.let_go()
  expect stand_at(bearers(tab), [(-1428, -3), (1386, 215)]) and piece_count(tab) == 2
  player.press("Undo")
  expect bearers(tab) == before and fillings(tab) == places
}

test "a filling needs room, and is removed by dragging it off the crumb" {
  set_time_limit(120s)
  player = Player.in_kitchen(either_hand())
  tab = player.tab
  player.add_filling("Raisin", 3200, 0)
  expect news(tab) == [needs_a_cut, no_room]
    and fillings(tab).is_empty()
    and tab.is_disabled("Undo")
  for (x, y) in [(3000, 0), (-2500, -900)] { player.tap(x, y) }
  expect news(tab) == [needs_a_cut] and stand_at(fillings(tab), [(3000, 0), (-2500, -900)])
  player.tap(-1700, -900)
  expect news(tab) == [needs_a_cut, no_room] and fillings(tab).size == 2
  player.tap(-1600, -900)
  three = fillings(tab)
  expect stand_at(three, [(3000, 0), (-2500, -900), (-1600, -900)])
  player.drag(line(-1600, -900, -1700, -900))
  expect news(tab) == [needs_a_cut, no_room] and fillings(tab) == three
  player.drag(line(-1600, -900, -4200, -3400))
  expect news(tab) == [needs_a_cut] and fillings(tab) == three[..2]
  player.press("Undo")
  expect fillings(tab) == three
  player.press("Undo")
  expect fillings(tab) == three[..2]
}

test "a second finger can't disturb a filling's drag, and an interrupted drag changes nothing" {
  player = Player.in_kitchen(:finger)
  tab = player.tab
  player.make_the_bun()
  before = fillings(tab)
  player.hold([Point(-2500, -900), Point(-2000, 1000)])
  tab.finger_down(css(".board"), 2400.0, -500.0, finger: 2)
  tab.finger_move(css(".board"), 1000.0, 1000.0, finger: 2)
  tab.finger_up(finger: 2)
  expect stand_at(fillings(tab), [(-2000, 1000), (2400, -500)])
  tab.cancel_touch()
  expect fillings(tab) == before and stand_at(bearers(tab), [(-1638, -174), (1482, 154)])
}

test "a tap on a filling is refused, a slip moves it, and a drag that comes back adds none" {
  set_time_limit(120s)
  player = Player.in_kitchen(either_hand())
  tab = player.tab
  player.add_filling("Raisin", -2000, 0)
  player.tap(-2000, 0)
  expect stand_at(fillings(tab), [(-2000, 0)]) and news(tab) == [needs_a_cut, no_room]
  player.drag(line(-2000, 0, -1900, 0))
  expect stand_at(fillings(tab), [(-1900, 0)]) and news(tab) == [needs_a_cut]
  player.follow([Point(1000, 0), Point(2500, 0), Point(1000, 0)])
  expect stand_at(fillings(tab), [(-1900, 0)])
  player.press("Undo")
  expect stand_at(fillings(tab), [(-2000, 0)])
}

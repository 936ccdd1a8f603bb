// Choosing a crumb in the pantry.
import test_tabs { css, open_blank_tab, open_tab, role }
import time
import ../levels/examples { toast_cut, upright_cut }
import ../rules/samples { line }
import ./helpers/player { Player, either_hand }
import ./helpers/screen { best, news, piece_count, title }

with test_tabs

test "the pantry shows each crumb's stars, and opens the one that's chosen" {
  tab = open_tab("/")
  tab.store(:local, "scores", `{"best":[[1,3],[5,2],[500,3]]}`)
  tab.click("All crumbs")
  expect tab.texts(css(".total")) == ["5 of 36 stars"]
  expect tab.count(css(".jar:nth-child(5) .lit")) == 2 and tab.count(css(".jar .lit")) == 5
  tab.click(css(".jar:nth-child(5)"))
  expect tab.texts(css(".number")) == ["Crumb 5 of 12"] and best(tab) == 2
  expect tab.count(css(".bearer")) == 3 and not tab.is_visible(role(:dialog))
}

test "today's crumb has the local date as its number, and its address brings back the same crumb" {
  (zone, hours_ahead) = each(("Pacific/Kiritimati", 14), ("Pacific/Pago_Pago", -11))
  tab = open_blank_tab()
  tab.set_time_zone(zone)
  tab.visit("/")
  tab.click("All crumbs")
  tab.click("Today's crumb")
  number = "{time.date(Clock.now() + 1h * hours_ahead)}".replace("-", "")
  expect tab.texts(css(".number")) == ["Crumb no. {number}"]
  friend = open_tab(tab.address(), browser: "friend")
  expect friend.attribute(css(".piece"), "d") == tab.attribute(css(".piece"), "d")
}

test "a surprise comes from the oven" {
  tab = open_tab("/")
  tab.click("All crumbs")
  tab.click("Surprise me")
  expect tab.texts(css(".number"))[0].starts_with("Crumb no. ")
}

test "choosing the crumb that's just been won starts it again" {
  player = Player(:mouse, 1)
  tab = player.tab
  player.solve(1)
  tab.click("All crumbs")
  tab.click(css(".jar:first-child"))
  expect piece_count(tab) == 1 and best(tab) == 3
}

test "the pantry opens a won crumb with another tab's cuts, but Play again doesn't" {
  (first, second) = (Player(:mouse, 4), Player(:mouse, 4))
  first.drag(toast_cut)
  first.press("Stand up!")
  second.drag(upright_cut)
  is_chosen = each(true, false)
  if is_chosen { first.choose(4) } else { first.press("Play this one again") }
  expect piece_count(first.tab) == if is_chosen { 2 } else { 1 }
}

test "the pantry returns from the kitchen to a crumb as it stood, but from another to its cuts" {
  set_time_limit(120s)
  player = Player(either_hand(), 12)
  tab = player.tab
  player.drag(line(-4381, 215, 4303, -509))
  player.press("Stand up!")
  expect news(tab)[0] == "Nobody made it home."
  player.go_to_kitchen()
  player.choose(12)
  expect news(tab)[0] == "Nobody made it home."
  player.press("Back to cutting")
  expect tab.is_enabled("Undo")
  for number in [5, 12] { player.choose(number) }
  expect title(tab) == ["The Harvest Loaf"] and piece_count(tab) == 2 and tab.is_disabled("Undo")
}

// The balance dots, what help costs, and the stars that a win saves.
import test_tabs { css }
import ../../levels/examples { known_cuts }
import ../../rules/samples { line }
import ../helpers/player { Player }
import ../helpers/screen { news, piece_count, position }

with test_tabs

test "a lesson's dots follow the cut, and a ring shows when one is on its head" {
  player = Player.watching("/")
  tab = player.tab
  player.drag(line(0, -3000, 0, 3000))
  expect tab.count(css(".board .dot")) == 2 and tab.count(css(".pull")) == 2
  tab.click("Clear")
  player.drag(known_cuts(1)[0])
  expect tab.count(css(".balanced")) == 2 and tab.count(css(".pull")) == 0
  expect position(tab, ".balanced:first-child + .dot").distance(position(tab, "#bearer-0")) < 15
}

test "after the lessons, dots only show where the last lift left them" {
  player = Player(:mouse, 4)
  tab = player.tab
  player.drag(line(-3500, 0, 3500, 0))
  expect tab.count(css(".board .dot")) == 0
  tab.click("Stand up!")
  tab.click("Back to cutting")
  expect tab.count(css(".board .dot")) == 2 and tab.count(css(".stale")) == 0
  before = position(tab, ".marks .dot:last-child")
  player.tap(0, 0)
  player.drag(line(0, 0, 0, 700))
  expect piece_count(tab) == 2
  expect tab.count(css(".stale")) == 1 and position(tab, ".marks .dot:last-child") == before
}

test "a peek at the dots costs a star, even once they're off again" {
  player = Player(:mouse, 4)
  tab = player.tab
  tab.click("Balance dots")
  expect tab.count(css(".board .dot")) == 1
  tab.click("Balance dots")
  expect tab.count(css(".board .dot")) == 0
    and tab.attribute(css(".worth svg"), "aria-label") == "2 stars"
  player.solve(4)
  expect news(tab)[1] == "Two stars. Do it without the dots for three."
  tab.click("Play this one again")
  expect piece_count(tab) == 1 and tab.is_disabled("Undo")
  player.solve(4)
  expect tab.stored(:local, "scores") == `{"best":[[4,3]]}`
}

test "nothing tells a good cut from a bad one until a star has been paid for the dots" {
  (cut, told) = each(
    (known_cuts(4)[0], "Every piece balances. Up they get!"),
    (line(-3500, -600, 3500, -600), "leans"),
  )
  player = Player(:mouse, 4)
  tab = player.tab
  player.drag(cut)
  expect news(tab) == ["Everyone has one piece. Will they balance?"]
  expect tab.count(css(".board .dot, .balanced, .pull")) == 0
  expect tab.count(css(".board [data-mood=waiting]")) == 2
  tab.click("Balance dots")
  expect news(tab)[0].contains(told) and tab.count(css(".board .dot, .balanced, .pull")) == 4
}

test "help that's had by the keyboard after the cuts are made still costs its stars" {
  (key, saved) = each(("d", `{"best":[[4,2]]}`), ("h", `{"best":[[4,1]]}`))
  player = Player(:mouse, 4)
  tab = player.tab
  player.drag(known_cuts(4)[0])
  tab.press(key)
  tab.press("control+z")
  tab.press("control+shift+z")
  tab.press("s")
  expect tab.stored(:local, "scores") == saved
}

test "a loss saves nothing" {
  player = Player.watching("/")
  tab = player.tab
  player.watch_lift()
  expect tab.stored(:local, "scores") is none
}

test "a win that's only in a drag, or has been undone, saves nothing" {
  player = Player.at("/", :mouse)
  tab = player.tab
  player.begin_drag(known_cuts(1)[0])
  expect news(tab) == ["Every piece balances. Up they get!"]
  if each(true, false) {
    player.let_go()
    tab.click("Undo")
  }

  tab.press("s")
  expect news(tab)[0] == "Nobody made it home." and tab.stored(:local, "scores") is none
}

test "two tabs that are open together keep each other's stars, and the better of two wins" {
  (one, other) = (Player(:mouse, 4), Player(:mouse, 4))
  other.press("Hint")
  one.solve(4)
  other.solve(4)
  other.press("Next crumb")
  other.solve(5)
  one.press("Play this one again")
  one.press("Balance dots")
  one.solve(4)
  expect one.tab.stored(:local, "scores") == `{"best":[[4,3],[5,3]]}`
}

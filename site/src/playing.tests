import test_tabs { css, open_tab }
import ./levels/catalog
import ./levels/examples { known_cuts }
import ./page_tests/helpers/player { Player }
import ./page_tests/helpers/screen { best, news, piece_count, position, title, worth }
import ./rules/samples { line }

with test_tabs

test "the whole book, and the first crumb from the oven, can be won with the pointer" {
  set_time_limit(180s)
  player = Player.at("/", :mouse)
  tab = player.tab
  for number in 1..=13 {
    expect title(tab) == [catalog.recipe(number).title] and piece_count(tab) == 1
    player.solve(number)
    expect news(tab) == ["Every crumb is home!", "Three stars, for needing no help."]
    tab.click("Next crumb")
  }

  tab.visit("/")
  expect title(tab) == [catalog.recipe(14).title] and tab.address().ends_with("?crumb=14")
}

test "a lesson's dots follow the cut, and a ring shows when one is on its head" {
  player = Player.watching("/")
  tab = player.tab
  player.drag(line(0, -3000, 0, 3000))
  expect tab.count(css(".board .dot")) == 2 and tab.count(css(".pull")) == 2
  tab.click("Clear")
  player.drag(known_cuts(1)[0])
  expect tab.count(css(".balanced")) == 2 and tab.count(css(".pull")) == 0
  expect position(tab, ".balanced:first-child + .dot").distance(position(tab, "#bearer-0")) < 15
}

test "after the lessons, dots only show where the last lift left them" {
  player = Player(:mouse, 4)
  tab = player.tab
  player.drag(line(-3500, 0, 3500, 0))
  expect tab.count(css(".board .dot")) == 0
  tab.click("Stand up!")
  tab.click("Back to cutting")
  expect tab.count(css(".board .dot")) == 2 and tab.count(css(".stale")) == 0
  before = position(tab, ".marks .dot:last-child")
  player.tap(0, 0)
  player.drag(line(0, 0, 0, 700))
  expect piece_count(tab) == 2
  expect tab.count(css(".stale")) == 1 and position(tab, ".marks .dot:last-child") == before
}

test "a peek at the dots costs a star, even once they're off again" {
  player = Player(:mouse, 4)
  tab = player.tab
  tab.click("Balance dots")
  expect tab.count(css(".board .dot")) == 1
  tab.click("Balance dots")
  expect tab.count(css(".board .dot")) == 0
    and tab.attribute(css(".worth svg"), "aria-label") == "2 stars"
  player.solve(4)
  expect news(tab)[1] == "Two stars. Do it without the dots for three."
  tab.click("Play this one again")
  expect piece_count(tab) == 1 and tab.is_disabled("Undo")
  player.solve(4)
  expect tab.stored(:local, "scores") == `{"best":[[4,3]]}`
}

test "nothing tells a good cut from a bad one until a star has been paid for the dots" {
  (cut, told) = each(
    (known_cuts(4)[0], "Every piece balances. Up they get!"),
    (line(-3500, -600, 3500, -600), "leans"),
  )
  player = Player(:mouse, 4)
  tab = player.tab
  player.drag(cut)
  expect news(tab) == ["Everyone has one piece. Will they balance?"]
  expect tab.count(css(".board .dot, .balanced, .pull")) == 0
  expect tab.count(css(".board [data-mood=waiting]")) == 2
  tab.click("Balance dots")
  expect news(tab)[0].contains(told) and tab.count(css(".board .dot, .balanced, .pull")) == 4
}

test "hints show the known cuts one at a time, and leave one star" {
  player = Player(:mouse, 5)
  tab = player.tab
  tab.click("Hint")
  first = known_cuts(5)[0]
  expect tab.attribute(css(".hint"), "d")
    == "M{first.from.x} {first.from.y} {first.to.x} {first.to.y}"
  tab.click("Hint")
  expect tab.is_disabled("Hint") and tab.count(css(".hint")) == 2
  player.solve(5)
  expect tab.count(css(".news .lit")) == 1 and tab.stored(:local, "scores") == `{"best":[[5,1]]}`
  tab.click("Next crumb")
  expect tab.count(css(".hint")) == 0 and worth(tab) == 3
}

test "choosing the crumb that's just been won starts it again" {
  player = Player(:mouse, 1)
  tab = player.tab
  player.solve(1)
  tab.click("All crumbs")
  tab.click(css(".jar:first-child"))
  expect piece_count(tab) == 1 and best(tab) == 3
}

test "neither cuts nor a drag are carried over to another crumb" {
  player = Player(:mouse, 1)
  tab = player.tab
  player.solve(1)
  tab.click("Next crumb")
  expect tab.is_disabled("Undo")
  player.drag(line(0, -3000, 0, 3000))
  player.drag(line(-4000, 900, 4000, 900))
  tab.click("Undo")
  player.begin_drag(line(1500, -3000, 1500, 3000))
  expect piece_count(tab) == 3
  tab.back()
  player.let_go()
  expect title(tab) == ["First Bite"] and piece_count(tab) == 1
  expect tab.is_disabled("Undo") and tab.is_disabled("Redo")
}

test "a loss saves nothing" {
  player = Player.watching("/")
  tab = player.tab
  player.watch_lift()
  expect tab.stored(:local, "scores") is none
}

test "Back in the middle of a lift opens the earlier crumb afresh" {
  player = Player(:mouse, 1)
  tab = player.tab
  player.solve(1)
  tab.click("Next crumb")
  tab.set_reduced_motion(false)
  player.solve(2)
  tab.back()
  expect title(tab) == ["First Bite"] and news(tab) == ["Pip and Bram are under the same piece."]
}

test "a win that's only in a drag, or has been undone, saves nothing" {
  player = Player.at("/", :mouse)
  tab = player.tab
  player.begin_drag(known_cuts(1)[0])
  expect news(tab) == ["Every piece balances. Up they get!"]
  if each(true, false) {
    player.let_go()
    tab.click("Undo")
  }

  tab.press("s")
  expect news(tab)[0] == "Nobody made it home." and tab.stored(:local, "scores") is none
}

test "help that's had by the keyboard after the cuts are made still costs its stars" {
  (key, saved) = each(("d", `{"best":[[4,2]]}`), ("h", `{"best":[[4,1]]}`))
  player = Player(:mouse, 4)
  tab = player.tab
  player.drag(known_cuts(4)[0])
  tab.press(key)
  tab.press("control+z")
  tab.press("control+shift+z")
  tab.press("s")
  expect tab.stored(:local, "scores") == saved
}

test "two tabs that are open together keep each other's stars, and the better of two wins" {
  (one, other) = (Player(:mouse, 4), Player(:mouse, 4))
  other.press("Hint")
  one.solve(4)
  other.solve(4)
  other.press("Next crumb")
  other.solve(5)
  one.press("Play this one again")
  one.press("Balance dots")
  one.solve(4)
  expect one.tab.stored(:local, "scores") == `{"best":[[4,3],[5,3]]}`
}

test "an address that names no crumb, or scores that can't be read, lead to the first" {
  tab = open_tab("/?crumb={each("0", "-3", "cake", "100000000")}")
  expect title(tab) == ["First Bite"]
  tab.store(:local, "scores", `{"best":[[1,9]]}`)
  tab.reload()
  expect title(tab) == ["First Bite"]
}

import test_tabs { css, open_tab }
import ./levels/catalog
import ./page_tests/helpers/player { Player }
import ./page_tests/helpers/screen { best, news, piece_count, title }
import ./rules/samples { line }

with test_tabs

test "the whole book, and the first crumb from the oven, can be won with the pointer" {
  set_time_limit(180s)
  player = Player.at("/", :mouse)
  tab = player.tab
  for number in 1..=13 {
    expect title(tab) == [catalog.recipe(number).title] and piece_count(tab) == 1
    player.solve(number)
    expect news(tab) == ["Every crumb is home!", "Three stars, for needing no help."]
    tab.click("Next crumb")
  }

  tab.visit("/")
  expect title(tab) == [catalog.recipe(14).title] and tab.address().ends_with("?crumb=14")
}

test "choosing the crumb that's just been won starts it again" {
  player = Player(:mouse, 1)
  tab = player.tab
  player.solve(1)
  tab.click("All crumbs")
  tab.click(css(".jar:first-child"))
  expect piece_count(tab) == 1 and best(tab) == 3
}

test "neither cuts nor a drag are carried over to another crumb" {
  player = Player(:mouse, 1)
  tab = player.tab
  player.solve(1)
  tab.click("Next crumb")
  expect tab.is_disabled("Undo")
  player.drag(line(0, -3000, 0, 3000))
  player.drag(line(-4000, 900, 4000, 900))
  tab.click("Undo")
  player.begin_drag(line(1500, -3000, 1500, 3000))
  expect piece_count(tab) == 3
  tab.back()
  player.let_go()
  expect title(tab) == ["First Bite"] and piece_count(tab) == 1
  expect tab.is_disabled("Undo") and tab.is_disabled("Redo")
}

test "Back in the middle of a lift opens the earlier crumb afresh" {
  player = Player(:mouse, 1)
  tab = player.tab
  player.solve(1)
  tab.click("Next crumb")
  tab.set_reduced_motion(false)
  player.solve(2)
  tab.back()
  expect title(tab) == ["First Bite"] and news(tab) == ["Pip and Bram are under the same piece."]
}

test "an address that names no crumb, or scores that can't be read, lead to the first" {
  tab = open_tab("/?crumb={each("0", "-3", "cake", "100000000")}")
  expect title(tab) == ["First Bite"]
  tab.store(:local, "scores", `{"best":[[1,9]]}`)
  tab.reload()
  expect title(tab) == ["First Bite"]
}

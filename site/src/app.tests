import test_tabs { css, open_tab }
import ./levels/catalog
import ./page_tests/helpers/player { Player }
import ./page_tests/helpers/screen { news, piece_count, title }

with test_tabs

test "the page opens on an uncut crumb with its two bearers" {
  tab = open_tab("/")
  expect tab.texts(css("h2")) == ["First Bite"]
  expect tab.count(css(".piece")) == 1 and tab.texts(css(".bearer .name")) == ["Pip", "Bram"]
  expect tab.count(css(".demonstration")) == 1
}

test "sound stays off once it's turned off" {
  tab = open_tab("/")
  expect tab.attribute("Sound", "aria-pressed") == "true"
  tab.click("Sound")
  tab.reload()
  expect tab.attribute("Sound", "aria-pressed") == "false"
}

test "nothing that's clicked or pressed at random breaks the page" {
  set_time_limit(120s)
  tab = open_tab("/?crumb={each(1, 8)}")
  tab.set_frame_rate(2)
  tab.press("c")
  tab.run_random_steps(60)
}

test "the whole book, and the first crumb from the oven, can be won with the pointer" {
  set_time_limit(180s)
  player = Player.at("/", :mouse)
  tab = player.tab
  for number in 1..=13 {
    expect title(tab) == [catalog.recipe(number).title] and piece_count(tab) == 1
    player.solve(number)
    expect news(tab) == ["Every crumb is home!", "Three stars, for needing no help."]
    tab.click("Next crumb")
  }

  tab.visit("/")
  expect title(tab) == [catalog.recipe(14).title] and tab.address().ends_with("?crumb=14")
}

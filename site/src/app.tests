import test_tabs { css, open_tab }

with test_tabs

test "the page opens on an uncut crumb with its two bearers" {
  tab = open_tab("/")
  expect tab.texts(css("h2")) == ["First Bite"]
  expect tab.count(css(".piece")) == 1 and tab.texts(css(".bearer .name")) == ["Pip", "Bram"]
  expect tab.count(css(".demonstration")) == 1
}

test "sound stays off once it's turned off" {
  tab = open_tab("/")
  expect tab.attribute("Sound", "aria-pressed") == "true"
  tab.click("Sound")
  tab.reload()
  expect tab.attribute("Sound", "aria-pressed") == "false"
}

import test_tabs { css, open_tab }

with test_tabs

test "the page opens on an uncut crumb with its two bearers" {
  tab = open_tab("/")
  expect tab.texts(css("h2")) == ["First Bite"]
  expect tab.count(css(".piece")) == 1 and tab.texts(css(".bearer .name")) == ["Pip", "Bram"]
  expect tab.count(css(".demonstration")) == 1
}

test "sound stays off once it's turned off" {
  tab = open_tab("/")
  expect tab.attribute("Sound", "aria-pressed") == "true"
  tab.click("Sound")
  tab.reload()
  expect tab.attribute("Sound", "aria-pressed") == "false"
}

test "nothing that's clicked or pressed at random breaks the page" {
  set_time_limit(120s)
  tab = open_tab("/?crumb={each(1, 8)}")
  tab.set_frame_rate(2)
  tab.press("c")
  tab.run_random_steps(60)
}

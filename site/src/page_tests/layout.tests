// What has to fit, and be in view, on screens of each size.
import test_tabs { BrowserTab, css }
import ../levels/examples { short_cuts, six_strokes, twelve_raisins, upright_cut, written }
import ../levels/homemade { bun_link }
import ../rules/samples { line }
import ./helpers/player { Player, either_hand }
import ./helpers/screen { best, expect_in_view, news, position }

with test_tabs

test "a phone shows the board and the main button together, and cuts where it's touched" {
  player = Player.watching("/")
  tab = player.tab
  tab.resize(375, 667)
  expect not tab.overflows_horizontally(css("html"))
  button = tab.bounding_box("Stand up!")
  expect button.y + button.height <= 667.0
  player.drag(line(-4000, 1000, 4000, 1000))
  expect (position(tab, ".grip-middle").y - 1000).abs() <= 30
}

test "the kitchen's board, tools, message and Bake are in view together, and the board stays put" {
  set_time_limit(120s)
  player = Player.in_kitchen(either_hand())
  (tab, width) = (player.tab, if player.hand == :finger { 390.0 } else { 1280.0 })
  place = tab.bounding_box(css(".board"))
  player.add_filling("Raisin", 3200, 0)
  for box in tab.bounding_boxes(css(".board, .tool, .news, .main")) {
    expect box.x >= 0.0
      and box.x + box.width <= width
      and box.y >= 0.0
      and box.y + box.height <= 800.0
  }

  tab.type("Name", "🍞".repeat(40))
  expect tab.bounding_box(css(".board")) == place and not tab.overflows_horizontally(css("html"))
}

test "the kitchen is all in view on a phone that's held sideways, even with its longest message" {
  set_time_limit(120s)
  player = Player.in_kitchen(either_hand())
  tab = player.tab
  tab.resize(844, 390)
  expect_in_view(tab, ".board, .tool, .news, .main", 844, 390)
  for stroke in short_cuts { player.drag(stroke) }
  player.add_filling("Large hole", 0, -1600)
  expect news(tab) == ["These cuts can't be traced. Move one a little."]
  expect_in_view(tab, ".heading, .board, .tool, .news, .main", 844, 390)
  expect not tab.overflows_horizontally(css("html"))

  // Bake covers nothing, and stays in view when the browser's bars take more room.
  steps = tab.bounding_box(css(".tools"))
  expect steps.y + steps.height <= tab.bounding_box(css(".finish")).y
  tab.resize(844, 340)
  expect_in_view(tab, ".board, .main", 844, 340)
}

test "Undo, Redo and Clear lie left of the board on a small phone that's held sideways" {
  set_time_limit(120s)
  tab = Player.at(each("/?crumb=4", "/?kitchen"), :finger).tab
  for (width, height) in [(667, 375), (640, 360), (568, 320)] {
    tab.resize(width, height)
    for label in ["Undo", "Redo", "Clear"] {
      button = tab.bounding_box(label)
      expect button.x >= 0.0 and button.x + button.width <= tab.bounding_box(css(".board")).x
      expect button.height >= 44.0
    }

    expect not tab.overflows_horizontally(css("html"))
      and not tab.overflows_horizontally(css(".controls"))
  }
}

// The panel is beside the board on a wide screen, and as wide as the screen on a tall one.
fn expect_buttons_to_fit(tab: BrowserTab) {
  for (width, height) in [
    (480, 320), (568, 320), (640, 360), (667, 375), (740, 360), (844, 390), (700, 600), (1280, 800),
    (320, 568), (390, 800),
  ] {
    tab.resize(width, height)
    panel = tab.bounding_box(css(".controls"))
    for button in tab.bounding_boxes(css(".heading button, .controls button, .controls input")) {
      expect button.x >= panel.x and button.x + button.width <= panel.x + panel.width
    }

    for step in 1..=tab.count(css(".tools button")) {
      expect not tab.overflows_horizontally(css(".tools button:nth-child({step})"))
    }
  }
}

test "every button fits the panel's width, whatever is on show and however small the screen" {
  set_time_limit(120s)
  player = Player.at("/?kitchen", either_hand())
  tab = player.tab

  // Crescent Moon has the longest word in its name.
  for button in ["Change shape", css(".jar:nth-child(6)")] { player.press(button) }
  expect_buttons_to_fit(tab)
  player.press("Undo")
  player.drag(upright_cut)
  expect_buttons_to_fit(tab)
  for button in ["Bake", "Hint"] { player.press(button) }
  expect_buttons_to_fit(tab)
  player.drag(upright_cut)
  player.press("Stand up!")
  expect tab.is_visible("Play this one again")
  expect_buttons_to_fit(tab)
  player.press("Play this one again")
  expect best(tab) == 1
  expect_buttons_to_fit(tab)
  tab.visit("/?crumb=20270109")
  player.press("Stand up!")
  expect tab.is_visible("Back to cutting")
  expect_buttons_to_fit(tab)
}

test "any uncut crumb but the first says how to cut it, in view on a phone" {
  set_time_limit(120s)
  player = Player(:finger, 1)
  (tab, tip) = (player.tab, css(".news small"))
  expect tab.count(tip) == 0
  for link in [written(twelve_raisins, six_strokes, "W".repeat(40)), bun_link, "2", "4821"] {
    tab.visit("/?crumb={link}")
    expect tab.texts(tip) == ["Drag across the crumb to cut it."]
    expect_in_view(tab, ".news small, .main", 390, 800)
    player.drag(upright_cut)
    expect tab.texts(tip) == ["To adjust a cut, click or tap it."]
    player.press("Clear")
    expect tab.texts(tip) == ["Drag across the crumb to cut it."]
  }
}

// The panel has room for its buttons on small screens.
import test_tabs { BrowserTab, css }
import ./levels/examples { upright_cut }
import ./page_tests/helpers/player { Player, either_hand }
import ./page_tests/helpers/screen { best }

with test_tabs

test "Undo, Redo and Clear lie left of the board on a small phone that's held sideways" {
  set_time_limit(120s)
  tab = Player.at(each("/?crumb=4", "/?kitchen"), :finger).tab
  for (width, height) in [(667, 375), (640, 360), (568, 320)] {
    tab.resize(width, height)
    for label in ["Undo", "Redo", "Clear"] {
      button = tab.bounding_box(label)
      expect button.x >= 0.0 and button.x + button.width <= tab.bounding_box(css(".board")).x
      expect button.height >= 44.0
    }

    expect not tab.overflows_horizontally(css("html"))
      and not tab.overflows_horizontally(css(".controls"))
  }
}

// The panel is beside the board on a wide screen, and as wide as the screen on a tall one.
fn expect_buttons_to_fit(tab: BrowserTab) {
  for (width, height) in [
    (480, 320), (568, 320), (640, 360), (667, 375), (740, 360), (844, 390), (700, 600), (1280, 800),
    (320, 568), (390, 800),
  ] {
    tab.resize(width, height)
    panel = tab.bounding_box(css(".controls"))
    for button in tab.bounding_boxes(css(".heading button, .controls button, .controls input")) {
      expect button.x >= panel.x and button.x + button.width <= panel.x + panel.width
    }

    for step in 1..=tab.count(css(".tools button")) {
      expect not tab.overflows_horizontally(css(".tools button:nth-child({step})"))
    }
  }
}

test "every button fits the panel's width, whatever is on show and however small the screen" {
  set_time_limit(120s)
  player = Player.at("/?kitchen", either_hand())
  tab = player.tab

  // Crescent Moon has the longest word in its name.
  for button in ["Change shape", css(".jar:nth-child(6)")] { player.press(button) }
  expect_buttons_to_fit(tab)
  player.press("Undo")
  player.drag(upright_cut)
  expect_buttons_to_fit(tab)
  for button in ["Bake", "Hint"] { player.press(button) }
  expect_buttons_to_fit(tab)
  player.drag(upright_cut)
  player.press("Stand up!")
  expect tab.is_visible("Play this one again")
  expect_buttons_to_fit(tab)
  player.press("Play this one again")
  expect best(tab) == 1
  expect_buttons_to_fit(tab)
  tab.visit("/?crumb=20270109")
  player.press("Stand up!")
  expect tab.is_visible("Back to cutting")
  expect_buttons_to_fit(tab)
}

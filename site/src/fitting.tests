// The panel has room for its buttons on small screens.
import test_tabs { css }
import ./player { Player }

with test_tabs

test "Undo, Redo and Clear lie left of the board on a small phone that's held sideways" {
  set_time_limit(120s)
  tab = Player.at(each("/?crumb=4", "/?kitchen"), :finger).tab
  for (width, height) in [(667, 375), (640, 360), (568, 320)] {
    tab.resize(width, height)
    for label in ["Undo", "Redo", "Clear"] {
      button = tab.bounding_box(label)
      expect button.x >= 0.0 and button.x + button.width <= tab.bounding_box(css(".board")).x
      expect button.height >= 44.0
    }

    expect not tab.overflows_horizontally(css("html"))
      and not tab.overflows_horizontally(css(".controls"))
  }
}

// The kitchen, by mouse and by finger.
import test_tabs
import ./levels/examples { upright_cut }
import ./page_tests/helpers/player { Player }
import ./page_tests/helpers/screen { cuts, worth }
import ./rules/samples { line }

with test_tabs

test "a crumb that was being played is left as it was by a visit to the kitchen" {
  player = Player(:mouse, 5)
  tab = player.tab
  player.drag(line(1000, -3400, 1000, 3400))
  before = cuts(tab)
  player.go_to_kitchen()
  for key in ["h", "d", "s"] { tab.press(key) }
  player.drag(upright_cut)
  if each(true, false) { tab.back() } else { player.choose(5) }

  expect cuts(tab) == before and worth(tab) == 3
}

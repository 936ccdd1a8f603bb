// Moving or removing one cut, when another only just clears a corner of the crumb.
import test_tabs { BrowserTab }
import ./page_tests/helpers/player { Player }
import ./page_tests/helpers/screen { cuts }
import ./rules/plane { Edge }
import ./rules/samples { line }

with test_tabs

fn cut_up(crumb: Int, strokes: [Edge]) -> BrowserTab {
  player = Player(:mouse, crumb)
  for stroke in strokes { player.drag(stroke) }
  player.tab
}

// The second cut ends in the gingerbread man's armpit.
test "nudging the last cut doesn't send an earlier one across an arm" {
  tab = cut_up(11, [
    line(-1258, -1951, 1240, -1820),
    line(-1421, 325, 1856, 1233),
    line(-1350, -1493, -975, 852),
    line(2193, -1400, 775, 1311),
    line(128, 692, 97, 2080),
  ])
  before = cuts(tab)
  tab.focus("Cut 5, middle")
  for _ in 0..15 { tab.press("right") }
  after = cuts(tab)
  expect after[1].from.distance(before[1].from) < 100
  expect after[..4] == before[..4] and after[4] != before[4]
}

// The fifth cut takes off little more than a speck.
test "the last cut can be nudged and deleted, and takes no other with it" {
  tab = cut_up(12, [
    line(-4370, 210, 4310, -430),
    line(-1640, -3430, -2370, 30),
    line(1070, -3080, 660, -500),
    line(770, -160, -200, 3320),
    line(-2290, -390, -1830, 3210),
    line(460, 170, 2850, 2470),
  ])
  before = cuts(tab)
  tab.focus("Cut 7, middle")
  if each(true, false) {
    tab.press("right")
    expect cuts(tab)[6] != before[6]
  }

  tab.press("delete")
  expect cuts(tab) == before[..6]
}

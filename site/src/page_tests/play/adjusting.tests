// Moving or removing one cut, and what becomes of the others.
import test_tabs { BrowserTab }
import ../../levels/examples { level_cut, upright_cut }
import ../../rules/plane { Edge, Point }
import ../../rules/samples { line }
import ../helpers/player { Player, either_hand }
import ../helpers/screen { cuts, news, outlines, piece_count, position }

with test_tabs

test "the middle grip slides a cut, and sliding it off the crumb removes it" {
  player = Player.watching("/")
  tab = player.tab
  player.drag(upright_cut)
  player.tap(0, 1000)
  player.drag(line(0, 100, -1500, 100))
  expect piece_count(tab) == 2 and (position(tab, ".grip-middle").x + 1500).abs() <= 15
  player.drag(line(-1500, 0, -4300, 0))
  expect piece_count(tab) == 1
}

fn cut_up(crumb: Int, strokes: [Edge]) -> BrowserTab {
  player = Player(:mouse, crumb)
  for stroke in strokes { player.drag(stroke) }
  player.tab
}

// The second cut ends in the gingerbread man's armpit.
test "nudging the last cut doesn't send an earlier one across an arm" {
  tab = cut_up(11, [
    line(-1258, -1951, 1240, -1820),
    line(-1421, 325, 1856, 1233),
    line(-1350, -1493, -975, 852),
    line(2193, -1400, 775, 1311),
    line(128, 692, 97, 2080),
  ])
  before = cuts(tab)
  tab.focus("Cut 5, middle")
  for _ in 0..15 { tab.press("right") }
  after = cuts(tab)
  expect after[1].from.distance(before[1].from) < 100
  expect after[..4] == before[..4] and after[4] != before[4]
}

// The fifth cut takes off little more than a speck.
test "the last cut can be nudged and deleted, and takes no other with it" {
  tab = cut_up(12, [
    line(-4370, 210, 4310, -430),
    line(-1640, -3430, -2370, 30),
    line(1070, -3080, 660, -500),
    line(770, -160, -200, 3320),
    line(-2290, -390, -1830, 3210),
    line(460, 170, 2850, 2470),
  ])
  before = cuts(tab)
  tab.focus("Cut 7, middle")
  if each(true, false) {
    tab.press("right")
    expect cuts(tab)[6] != before[6]
  }

  tab.press("delete")
  expect cuts(tab) == before[..6]
}

// Picks the upright cut and drags its middle grip, but doesn't let go.
fn begin_slide(player: Player, x: Int) {
  player.tap(0, -1200)
  player.hold([Point(0, -50), Point(x, -50)])
}

// How many pieces have a corner at this point, give or take a pixel and the bend at a cut's end.
fn pieces_meeting_at(tab: BrowserTab, point: Point) -> Int {
  outlines(tab).count(outline => {
    words = (outline else panic("it has no outline")).replace("M", "").replace("Z", " ")
    numbers = words.words().list().filter_map(word => word.to_int())
    numbers.chunks(2).any(corner => Point(corner[0], corner[1]).distance(point) <= 60)
  })
}

test "both arms of a cross follow its upright, in play and in the kitchen" {
  set_time_limit(120s)
  (is_kitchen, x) = each((false, 1600), (false, -1600), (true, 2000))
  player = if is_kitchen { Player.in_kitchen(either_hand()) } else { Player(either_hand(), 4) }
  player.drag(upright_cut)
  player.drag(level_cut)
  begin_slide(player, x)
  expect piece_count(player.tab) == 4
  player.let_go()
  expect piece_count(player.tab) == 4 and pieces_meeting_at(player.tab, Point(x, 0)) == 4
}

test "a cut that ends on the right of another stays on its right when that one is slid" {
  set_time_limit(120s)
  player = Player(either_hand(), 4)
  tab = player.tab
  player.drag(upright_cut)
  player.drag(line(0, 0, 4200, 0))
  begin_slide(player, 1600)
  player.let_go()
  expect piece_count(tab) == 3 and news(tab) == ["Pip and Bram are under the same piece."]
  expect cuts(tab)[1].from.x > 1600
  expect [Point(1600, 0), Point(2568, 0)].map(end => pieces_meeting_at(tab, end)) == [3, 2]
}

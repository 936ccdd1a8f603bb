// Sliding a cut that later ones end on, in one long drag.
import test_tabs { BrowserTab }
import ./levels/examples { upright_cut }
import ./page_tests/helpers/player { Player, either_hand }
import ./page_tests/helpers/screen { cuts, news, outlines, piece_count }
import ./rules/plane { Point }
import ./rules/samples { line }

with test_tabs

// Picks the upright cut and drags its middle grip, but doesn't let go.
fn begin_slide(player: Player, x: Int) {
  player.tap(0, -1200)
  player.hold([Point(0, -50), Point(x, -50)])
}

// How many pieces have a corner at this point, give or take a pixel and the bend at a cut's end.
fn pieces_meeting_at(tab: BrowserTab, point: Point) -> Int {
  outlines(tab).count(outline => {
    words = (outline else panic("it has no outline")).replace("M", "").replace("Z", " ")
    numbers = words.words().list().filter_map(word => word.to_int())
    numbers.chunks(2).any(corner => Point(corner[0], corner[1]).distance(point) <= 60)
  })
}

test "both arms of a cross follow its upright, in play and in the kitchen" {
  set_time_limit(120s)
  (is_kitchen, x) = each((false, 1600), (false, -1600), (true, 2000))
  player = if is_kitchen { Player.in_kitchen(either_hand()) } else { Player(either_hand(), 4) }
  player.drag(upright_cut)
  player.drag(line(-4200, 0, 4200, 0))
  begin_slide(player, x)
  expect piece_count(player.tab) == 4
  player.let_go()
  expect piece_count(player.tab) == 4 and pieces_meeting_at(player.tab, Point(x, 0)) == 4
}

test "a right arm stays on the right" {
  set_time_limit(120s)
  player = Player(either_hand(), 4)
  tab = player.tab
  player.drag(upright_cut)
  player.drag(line(0, 0, 4200, 0))
  begin_slide(player, 1600)
  player.let_go()
  expect piece_count(tab) == 3 and news(tab) == ["Pip and Bram are under the same piece."]
  expect cuts(tab)[1].from.x > 1600
  expect [Point(1600, 0), Point(2568, 0)].map(end => pieces_meeting_at(tab, end)) == [3, 2]
}

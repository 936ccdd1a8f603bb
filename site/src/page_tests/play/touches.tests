// Touches that are canceled, and pointers that come during another's drag.
import test_tabs { open_blank_tab }
import ../../levels/examples { upright_cut }
import ../../rules/samples { line }
import ../helpers/player { Player }
import ../helpers/screen { board, piece_count, position }

with test_tabs

// The player has a mouse, and the test's own fingers come and go beside it.
fn with_touch_screen() -> Player {
  tab = open_blank_tab()
  tab.add_touch_screen()
  tab.visit("/")
  Player { tab, hand: :mouse }
}

test "a touch that's canceled cuts nothing, and a second finger is ignored" {
  tab = with_touch_screen().tab
  (x, top, bottom) = (0.0, -3000.0, 3000.0)
  tab.finger_down(board, x, top)
  tab.finger_move(board, x, bottom)
  expect piece_count(tab) == 2
  tab.cancel_touch()
  expect piece_count(tab) == 1

  tab.finger_down(board, x, top)
  tab.finger_down(board, x + 2000.0, top, finger: 2)
  tab.finger_move(board, x + 2000.0, bottom, finger: 2)
  tab.finger_up(finger: 2)
  expect piece_count(tab) == 1
  tab.finger_move(board, x, bottom)
  tab.finger_up()
  expect position(tab, ".grip-middle").x.abs() <= 10
}

// A browser cancels a touch that it takes for the palm of a hand that holds a pen.
test "a touch that's canceled doesn't end another pointer's stroke" {
  player = with_touch_screen()
  tab = player.tab
  player.begin_drag(upright_cut)
  tab.finger_down(board, 2000.0, 2000.0)
  tab.cancel_touch()
  player.let_go()
  expect piece_count(tab) == 2
}

test "nothing that another pointer does changes a stroke or a slide" {
  (is_slide, has_moved, is_canceled) = (each(true, false), each(true, false), each(true, false))
  player = with_touch_screen()
  tab = player.tab
  if is_slide {
    player.drag(upright_cut)
    player.tap(0, 1000)
  }

  player.begin_drag(if is_slide { line(0, 100, 1000, 100) } else { line(1000, -3200, 1000, 3200) })
  tab.finger_down(board, -2000.0, -3000.0)
  if has_moved { tab.finger_move(board, -2000.0, 3000.0) }
  if is_canceled { tab.cancel_touch() } else { tab.finger_up() }
  player.let_go()
  expect piece_count(tab) == 2 and (position(tab, ".grip-middle").x - 1000).abs() <= 15
}

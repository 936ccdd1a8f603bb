// The drag that's changing the player's cuts, and the other ways to change them.
import ./pointer { Press, tracker }
import ./puzzle
import ./rules/gesture { Grip }
import ./rules/moves { Move, grip_at }
import ./sound

// This leaves out a drag that's still going on.
live settled = puzzle.current.slices

pub live pointer = tracker(
  press => grip_taken_by(press),
  on.miss: make(:pick(none)),
  on.release: make(value.as_move(@settled.cuts, hints: puzzle.hints)),
)

pub live gesture = @pointer.drag?.gesture
live preview = puzzle.current.preview(@gesture)
pub live slices = @preview.slices
pub live picked = @preview.picked
pub live verdicts = @preview.verdicts
pub live would_win = @preview.would_win
pub live can_undo = puzzle.current.can_undo()
pub live can_redo = puzzle.current.can_redo()

fn grip_taken_by(press: Press) -> Grip? {
  grip_at(@settled.cuts, puzzle.current.picked, press.point, press.reach)
}

// Returns whether the move made a new cut.
pub fn make(move: Move) -> ignorable Bool {
  @pointer.cancel()
  before = @settled.cuts.size
  puzzle.make(move)
  is_new = @settled.cuts.size > before and move is not :undo | :redo
  if is_new { sound.play(:snip) }
  is_new
}

// What has the focus doesn't answer during a drag.
pub fn steer(move: Move) {
  if @pointer.drag is none { make(move) }
}

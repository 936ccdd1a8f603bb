// The drag that's changing the player's cuts, and the other ways to change them.
import ./sound
import ./puzzle
import ./rules/drag { Drag }
import ./rules/gesture { Grip, cut_near }
import ./rules/moves { Move, grip_at }
import ./rules/plane { Point }

// This leaves out a drag that's still going on.
live settled = puzzle.current.slices

var drag: Drag? = none

pub live gesture = @drag?.gesture
live outlook = puzzle.current.outlook(@gesture)
pub live slices = @outlook.slices
pub live picked = @outlook.picked
pub live verdicts = @outlook.verdicts
pub live would_win = @outlook.would_win
pub live can_undo = puzzle.current.can_undo()
pub live can_redo = puzzle.current.can_redo()

pub fn press(pointer: Int, point: Point, reach: Int) {
  if @drag is some(drag) and drag.pointer != pointer { return }
  grip = grip_at(@settled.cuts, puzzle.current.picked, point, reach)
  if grip is none { make(:pick(none)) }
  @drag = Drag(pointer, point, grip, reach)
}

pub fn move(pointer: Int, point: Point) {
  if edit @drag is some(drag) { drag.move(pointer, point) }
}

pub fn release(pointer: Int) {
  if @drag is some(drag) and drag.pointer == pointer {
    // A hint can be so short that a stroke which follows it goes no further than a tap.
    if drag.is_tap and drag.gesture.guided_by(puzzle.hints).is_tap() {
      make(:pick(cut_near(@settled.cuts, drag.gesture.path.from, drag.gesture.reach)))
    } else {
      make(:drag(drag.gesture))
    }
  }
}

pub fn lose(pointer: Int) {
  if @drag?.pointer == pointer { cancel_drag() }
}

pub fn cancel_drag() { @drag = none }

// Returns whether the move made a new cut.
fn make(action: Move) -> ignorable Bool {
  cancel_drag()
  before = @settled.cuts.size
  puzzle.make(action)
  is_new = @settled.cuts.size > before and action is not :undo | :redo
  if is_new { sound.play(:snip) }
  is_new
}

pub fn pick(cut: Int) {
  if @drag is none { make(:pick(cut)) }
}

pub fn nudge(grip: Grip, shift: Point) {
  if @drag is none { make(:nudge(grip, shift)) }
}

pub fn remove(cut: Int) {
  if @drag is none { make(:remove(cut)) }
}

// It returns false if there are no two bearers to cut between.
pub fn add_cut() -> Bool { make(:add_cut) }
pub fn undo_step() { make(:undo) }
pub fn redo_step() { make(:redo) }
pub fn clear() { make(:clear) }

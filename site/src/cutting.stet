// The drag that's changing the player's cuts, and the other ways to change them.
import ./attempt { Move }
import ./sound
import ./puzzle
import ./rules/gesture { Gesture, Grip, grip_near }
import ./rules/plane { Edge, Point }

// This leaves out a drag that's still going on.
live settled = puzzle.current.slices

// Only the pointer that began a drag can move or end it.
data Drag { pointer: Int, gesture: Gesture }

var drag: Drag? = none

pub live gesture = @drag?.gesture
live outlook = puzzle.current.outlook(@gesture)
pub live slices = @outlook.slices
pub live verdicts = @outlook.verdicts
pub live would_win = @outlook.would_win
pub live can_undo = puzzle.current.can_undo()
pub live can_redo = puzzle.current.can_redo()

pub fn press(pointer: Int, point: Point, reach: Int) {
  if @drag is some(drag) and drag.pointer != pointer { return }
  grip = grip_near(@settled.cuts, point, reach)
  @drag = Drag { pointer, gesture: Gesture { path: Edge(point, point), grip } }
}

pub fn move(pointer: Int, point: Point) {
  if edit @drag is some(drag) and drag.pointer == pointer { drag.gesture.path.to = point }
}

pub fn release(pointer: Int) {
  if @drag is some(drag) and drag.pointer == pointer { make(:drag(drag.gesture)) }
}

pub fn cancel_drag() { @drag = none }

// Returns whether the move made a new cut.
fn make(action: Move) -> ignorable Bool {
  cancel_drag()
  before = @settled.cuts.size
  puzzle.make(action)
  is_new = @settled.cuts.size > before and action is not :undo | :redo
  if is_new { sound.play(:snip) }
  is_new
}

pub fn nudge(grip: Grip, shift: Point, is_repeat: Bool) {
  if @drag is none { make(:nudge(grip, shift, is_repeat)) }
}

pub fn remove(cut: Int) {
  if @drag is none { make(:remove(cut)) }
}

// It returns false if there are no two bearers to cut between.
pub fn add_cut() -> Bool { make(:add_cut) }
pub fn undo_step() { make(:undo) }
pub fn redo_step() { make(:redo) }
pub fn clear() { make(:clear) }

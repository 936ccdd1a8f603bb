// The player's cuts, and the drag that's changing them.
import extra/undo { History }
import ./puzzle
import ./rules/gesture { Gesture, grip_near }
import ./rules/plane { Edge, Point }
import ./rules/slices { Slices }

// These leave out a drag that's still going on.
var settled = puzzle.level.cut([])
var history = History<Slices>.new(max_steps: 100)

// Only the pointer that began a drag can move or end it.
data Drag { pointer: Int, gesture: Gesture }

var drag: Drag? = none

pub live gesture = @drag?.gesture
pub live slices = if @gesture is some(gesture) { gesture.applied_to(@settled) } else { @settled }
pub live verdicts = puzzle.level.judge(@slices)
pub live can_undo = @history.can_undo()
pub live can_redo = @history.can_redo()

pub fn reset() {
  cancel_drag()
  @settled = puzzle.level.cut([])
  @history.clear()
}

pub fn press(pointer: Int, point: Point, reach: Int) {
  if @drag is some(drag) and drag.pointer != pointer { return }
  grip = grip_near(@settled.cuts, point, reach)
  @drag = Drag { pointer, gesture: Gesture { path: Edge(point, point), grip } }
}

pub fn move(pointer: Int, point: Point) {
  if edit @drag is some(drag) and drag.pointer == pointer { drag.gesture.path.to = point }
}

pub fn release(pointer: Int) {
  if @drag?.pointer == pointer { settle(@slices) }
}

pub fn cancel_drag() { @drag = none }

fn settle(take after: Slices) {
  cancel_drag()
  if after.cuts != @settled.cuts { @history.record(replace(edit @settled, after)) }
}

pub fn undo_step() {
  cancel_drag()
  @history.undo(edit @settled)
}

pub fn redo_step() {
  cancel_drag()
  @history.redo(edit @settled)
}

pub fn clear() { settle(puzzle.level.cut([])) }

// The player's cuts, and the drag that's changing them.
import extra/undo { History }
import ./sound
import ./puzzle
import ./rules/gesture { Gesture, Grip, grip_near, stroke_between }
import ./rules/plane { Edge, Point }
import ./rules/slices { Slices }
import ./rules/verdict { is_win }

// These leave out a drag that's still going on.
var settled = puzzle.level.cut([])
var history = History<Slices>.new(max_steps: 100)

// Only the pointer that began a drag can move or end it.
data Drag { pointer: Int, gesture: Gesture }

var drag: Drag? = none

pub live gesture = @drag?.gesture
pub live slices = if @gesture is some(gesture) { gesture.applied_to(@settled) } else { @settled }
pub live verdicts = puzzle.level.judge(@slices)
pub live would_win = is_win(@verdicts, puzzle.level.bearers.size)
pub live can_undo = @history.can_undo()
pub live can_redo = @history.can_redo()

pub fn reset() {
  cancel_drag()
  @settled = puzzle.level.cut([])
  @history.clear()
}

pub fn press(pointer: Int, point: Point, reach: Int) {
  if @drag is some(drag) and drag.pointer != pointer { return }
  grip = grip_near(@settled.cuts, point, reach)
  @drag = Drag { pointer, gesture: Gesture { path: Edge(point, point), grip } }
}

pub fn move(pointer: Int, point: Point) {
  if edit @drag is some(drag) and drag.pointer == pointer { drag.gesture.path.to = point }
}

pub fn release(pointer: Int) {
  if @drag?.pointer == pointer { settle(@slices) }
}

pub fn cancel_drag() { @drag = none }

fn settle(take after: Slices) {
  cancel_drag()
  if after.cuts.size > @settled.cuts.size { sound.play(:snip) }
  if after.cuts != @settled.cuts { @history.record(replace(edit @settled, after)) }
}

// Moves a grip as a drag would. While a key is held, its repeats all count as one step to undo.
pub fn nudge(grip: Grip, shift: Point, is_repeat: Bool) {
  if @drag is not none { return }
  after = (Gesture { path: Edge(Point(0, 0), shift), grip }).applied_to(@settled)

  // An arrow key stops at the edge, and never removes a cut.
  if after.cuts.size < @settled.cuts.size { return }
  if is_repeat and @can_undo and not @can_redo { @settled = after } else { settle(after) }
}

pub fn remove(cut: Int) {
  if @drag is not none { return }
  settle(puzzle.level.cut(@settled.cuts[..cut] + @settled.cuts[cut + 1..]))
}

// Cuts between two bearers who share a piece, for someone who can't drag. It returns false if there
// are no such bearers.
pub fn add_cut() -> Bool {
  cancel_drag()
  crowded = @verdicts.first_where(verdict => verdict.fate is :shared) else return false
  var after = @settled
  if not after.cut(stroke_between(crowded.bearers.map(i => puzzle.level.bearers[i]))) {
    return false
  }

  settle(after)
  true
}

pub fn undo_step() {
  cancel_drag()
  @history.undo(edit @settled)
}

pub fn redo_step() {
  cancel_drag()
  @history.redo(edit @settled)
}

pub fn clear() { settle(puzzle.level.cut([])) }

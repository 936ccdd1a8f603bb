// The kitchen's draft, and the drag that's changing it.
import ./kitchen/bench { Bench, Change }
import ./levels/design { Filling, Kind, fitted_name }
import ./levels/homemade { Homemade }
import ./pointer { Press, tracker }
import ./rules/drag { Drag }
import ./rules/gesture { Gesture, Grip }
import ./rules/moves { grip_at }
import ./rules/plane { Point }
import ./scene/steering { focus_cut, focus_filling }
import ./sound

var bench = Bench()

// The filling that a tap adds, or none for the knife.
pub var tool: Kind? = none
pub var name = ""

// This leaves out a drag that's still going on.
pub live settled = @bench.draft
live settled_flaw = @settled.flaw()

pub live pointer = tracker(
  press => grip_taken_by(press),
  on.miss: make(:knife(:pick(none))),
  on.release: release(value),
)

// What the drag that's going on would change.
live pending = @pointer.drag.map(drag => change_made_by(drag.gesture)) else none

// The filling that's being dragged, and how far it has come.
pub live carried = if @pending is some(:move_filling(at, shift)) { some((at, shift)) } else { none }
pub live gesture = if @pending is some(:knife(:drag(gesture))) { some(gesture) } else { none }

live preview = @bench.preview(@pending)
pub live draft = @preview.draft
pub live picked = @preview.picked
pub live refusal = @preview.refusal
pub live bearers = @draft.bearers()
live plain_flaw = @draft.plain_flaw()

// Trying the hints is too slow for a drag, so what that found stands until the drag is over.
pub live flaw = if @plain_flaw is none and @settled_flaw == :untraceable {
  @settled_flaw
} else {
  @plain_flaw
}

pub live can_bake = @flaw is none and @settled_flaw is none
pub live can_undo = @bench.can_undo()
pub live can_redo = @bench.can_redo()

pub fn take_up(chosen: Kind?) {
  make(:knife(:pick(none)))
  @tool = chosen
}

pub fn rename(typed: Str) { @name = fitted_name(typed) }

pub fn baked() -> Homemade? { @settled.baked(@name) }

// The knife cuts through a filling, but any other tool takes hold of it.
fn filling_at(point: Point, reach: Int) -> Int? {
  if @tool is none { none } else { @settled.filling_at(point, reach) }
}

fn grip_taken_by(press: Press) -> Grip? {
  if filling_at(press.point, press.reach) is not none { return none }
  grip_at(@settled.slices.cuts, @bench.picked, press.point, press.reach)
}

// Only the knife draws, but the grips that are on show answer to any tool.
fn change_made_by(gesture: Gesture) -> Change? {
  Gesture { path, grip, reach } = gesture
  if filling_at(path.from, reach) is some(at) {
    return Change.move_filling(at, path.to.minus(path.from))
  }

  if @tool is none or grip is not none { Change.knife(:drag(gesture)) } else { none }
}

fn release(drag: Drag) {
  kind = @tool else return make(:knife(drag.as_move(@settled.slices.cuts)))
  (path, change) = (drag.gesture.path, change_made_by(drag.gesture))

  // Like a grip, a filling follows the smallest movement.
  has_moved_filling = change is some(:move_filling(_, _)) and path.to != path.from
  if drag.is_tap and not has_moved_filling {
    make(:add(Filling { kind, center: path.from }))
  } else if change is some(dragged) {
    make(dragged)
  }
}

pub fn make(change: Change) {
  @pointer.cancel()
  (cuts, fillings) = (@settled.slices.cuts.size, @settled.fillings.size)
  @bench.make(change)
  if change is :knife(:undo | :redo) { return }
  if @settled.slices.cuts.size > cuts { sound.play(:snip) }
  if @settled.fillings.size > fillings { sound.play(:plop) }
}

// Adds this filling, or else a cut, wherever there's room. It gets the focus, for the arrow keys.
pub fn make_unaimed(kind: Kind?) {
  make(if kind is some(filling) { :add_anywhere(filling) } else { :knife(:add_cut) })
  if @refusal is not none { return }
  if kind is none {
    focus_cut(@settled.slices.cuts.size - 1)
  } else {
    focus_filling(@settled.fillings.size - 1)
  }
}

// What has the focus doesn't answer during a drag.
pub fn steer(change: Change) {
  if @pointer.drag is none { make(change) }
}

pub fn end_held_step() { @bench.end_held_step() }

// The kitchen's draft, and the drag that's changing it.
import router
import ./kitchen/bench { Bench, Change }
import ./levels/design { Filling, Kind, fitted_name }
import ./levels/homemade { Homemade }
import ./rules/drag { Drag }
import ./rules/gesture { Gesture, cut_near }
import ./rules/moves { grip_at }
import ./rules/plane { Point }
import ./sound

// The kitchen has an address, so that Back leaves it, and comes back to it after baking.
pub live is_open = router.query("kitchen") is not none and router.query("crumb") is none

var bench = Bench()
var drag: Drag? = none

// The filling that the latest press took hold of.
var held: Int? = none

// The filling that a tap adds, or none for the knife.
pub var tool: Kind? = none
pub var name = ""

// This leaves out a drag that's still going on.
pub live settled = @bench.loaf
live settled_flaw = @settled.flaw()

// The filling that's being dragged, and how far it has come.
pub live carried = match (@drag, @held) {
  (some(drag), some(at)) => some((at, drag.gesture.path.to.minus(drag.gesture.path.from)))
  else => none
}

// Only the knife draws, but the grips that are on show answer to any tool.
pub live gesture = if @tool is none or @drag?.gesture.grip is not none {
  @drag?.gesture
} else {
  none
}

live pending = if @carried is some((at, shift)) {
  some(Change.move_filling(at, shift))
} else {
  @gesture.map(gesture => Change.knife(:drag(gesture)))
}

live outlook = @bench.outlook(@pending)
pub live loaf = @outlook.loaf
pub live picked = @outlook.picked
pub live refusal = @outlook.refusal
pub live bearers = @loaf.bearers()
live plain_flaw = @loaf.plain_flaw()

// Trying the hints is too slow for a drag, so what that found stands until the drag is over.
pub live flaw = if @plain_flaw is none and @settled_flaw == :untraceable {
  @settled_flaw
} else {
  @plain_flaw
}

pub live can_bake = @flaw is none and @settled_flaw is none
pub live can_undo = @bench.can_undo()
pub live can_redo = @bench.can_redo()

pub fn open() {
  if not @is_open { router.push("?kitchen") }
}

pub fn take_up(chosen: Kind?) {
  make(:knife(:pick(none)))
  @tool = chosen
}

pub fn rename(typed: Str) { @name = fitted_name(typed) }

pub fn baked() -> Homemade? { @settled.baked(@name) }

pub fn press(pointer: Int, point: Point, reach: Int) {
  if @drag is some(drag) and drag.pointer != pointer { return }
  @held = if @tool is none { none } else { @settled.filling_at(point, reach) }
  grip = if @held is none {
    grip_at(@settled.slices.cuts, @bench.picked, point, reach)
  } else {
    none
  }

  if grip is none { make(:knife(:pick(none))) }
  @drag = Drag(pointer, point, grip, reach)
}

pub fn move(pointer: Int, point: Point) {
  if edit @drag is some(drag) { drag.move(pointer, point) }
}

pub fn release(pointer: Int) {
  ended = copy @drag else return
  if ended.pointer != pointer { return }
  Gesture { path, reach, .. } = ended.gesture

  // Like a grip, a filling follows the smallest movement.
  if not ended.is_tap or (@held is not none and path.to != path.from) {
    if @pending is some(change) { make(change) } else { cancel_drag() }
  } else if @tool is some(kind) {
    make(:add(Filling { kind, center: path.from }))
  } else {
    make(:knife(:pick(cut_near(@settled.slices.cuts, path.from, reach))))
  }
}

pub fn lose(pointer: Int) {
  if @drag?.pointer == pointer { cancel_drag() }
}

pub fn cancel_drag() { @drag = none }

pub fn make(change: Change) {
  cancel_drag()
  (cuts, fillings) = (@settled.slices.cuts.size, @settled.fillings.size)
  @bench.make(change)
  if change is :knife(:undo | :redo) { return }
  if @settled.slices.cuts.size > cuts { sound.play(:snip) }
  if @settled.fillings.size > fillings { sound.play(:plop) }
}

// Adds this filling, or else a cut, wherever there's room. It gets the focus, for the arrow keys.
pub fn make_unaimed(kind: Kind?) {
  make(if kind is some(filling) { :add_anywhere(filling) } else { :knife(:add_cut) })
  if @refusal is not none { return }
  if kind is none {
    Window.focus("grip-{@settled.slices.cuts.size - 1}-middle")
  } else {
    Window.focus("filling-{@settled.fillings.size - 1}")
  }
}

// What has the focus doesn't answer during a drag.
pub fn steer(change: Change) {
  if @drag is none { make(change) }
}

pub fn end_held_step() { @bench.end_held_step() }

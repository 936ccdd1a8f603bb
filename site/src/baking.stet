// The kitchen's draft, and the drag that's changing it.
import router
import ./kitchen/bench { Bench, Change }
import ./levels/design { fitted_name }
import ./levels/homemade { Homemade }
import ./rules/drag { Drag }
import ./rules/gesture { cut_near }
import ./rules/plane { Point }
import ./sound

// The kitchen has an address, so that Back leaves it, and comes back to it after baking.
pub live is_open = router.query("kitchen") is not none and router.query("crumb") is none

var bench = Bench()
var drag: Drag? = none
pub var name = ""

// This leaves out a drag that's still going on.
pub live settled = @bench.loaf
live settled_flaw = @settled.flaw()

pub live gesture = @drag?.gesture
live pending = @gesture.map(gesture => Change.drag(gesture))
live outlook = @bench.outlook(@pending)
pub live loaf = @outlook.loaf
pub live picked = @outlook.picked
pub live refusal = @outlook.refusal
pub live bearers = @loaf.bearers()
live plain_flaw = @loaf.plain_flaw()

// Trying the hints is too slow for a drag, so what that found stands until the drag is over.
pub live flaw = if @plain_flaw is none and @settled_flaw == :untraceable {
  @settled_flaw
} else {
  @plain_flaw
}

pub live can_bake = @flaw is none and @settled_flaw is none
pub live can_undo = @bench.can_undo()
pub live can_redo = @bench.can_redo()

pub fn open() {
  if not @is_open { router.push("?kitchen") }
}

pub fn rename(typed: Str) { @name = fitted_name(typed) }

pub fn baked() -> Homemade? { @settled.baked(@name) }

pub fn press(pointer: Int, point: Point, reach: Int) {
  if @drag is some(drag) and drag.pointer != pointer { return }
  grip = @bench.grip_at(point, reach)
  if grip is none { make(:pick(none)) }
  @drag = Drag(pointer, point, grip, reach)
}

pub fn move(pointer: Int, point: Point) {
  if edit @drag is some(drag) { drag.move(pointer, point) }
}

pub fn release(pointer: Int) {
  if @drag is some(drag) and drag.pointer == pointer {
    if drag.is_tap {
      make(:pick(cut_near(@settled.slices.cuts, drag.gesture.path.from, drag.gesture.reach)))
    } else {
      make(:drag(drag.gesture))
    }
  }
}

pub fn lose(pointer: Int) {
  if @drag?.pointer == pointer { cancel_drag() }
}

pub fn cancel_drag() { @drag = none }

pub fn make(change: Change) {
  cancel_drag()
  cuts = @settled.slices.cuts.size
  @bench.make(change)
  if @settled.slices.cuts.size > cuts { sound.play(:snip) }
}

// What has the focus doesn't answer during a drag.
pub fn steer(change: Change) {
  if @drag is none { make(change) }
}

pub fn end_held_step() { @bench.end_held_step() }

pub fn undo_step() {
  cancel_drag()
  @bench.undo()
}

pub fn redo_step() {
  cancel_drag()
  @bench.redo()
}

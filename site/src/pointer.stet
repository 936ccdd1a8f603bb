// Follows the pointer that's down on a board, in play and in the kitchen alike.
import ./rules/drag { Drag }
import ./rules/gesture { Grip }
import ./rules/plane { Point }

// `reach` is how near this pointer has to come to a grip, a cut or a hint.
pub data Press { pointer: Int, point: Point, reach: Int }

// `on.miss` hears a press that takes no grip. Only the pointer that began a drag can move or end
// it.
pub helper tracker(grip_taken_by: fn(Press) -> Grip?, on.miss, on.release: Drag) {
  pub var drag: Drag? = none

  pub fn press(press: Press) {
    if @drag is some(drag) and drag.pointer != press.pointer { return }
    grip = grip_taken_by(press)
    if grip is none { on.miss() }
    @drag = Drag(press.pointer, press.point, grip, press.reach)
  }

  pub fn move(pointer: Int, point: Point) {
    if edit @drag is some(drag) and drag.pointer == pointer { drag.move_to(point) }
  }

  pub fn release(pointer: Int) {
    if @drag?.pointer == pointer and @drag.take() is some(ended) { on.release(ended) }
  }

  pub fn lose(pointer: Int) {
    if @drag?.pointer == pointer { cancel() }
  }

  pub fn cancel() { @drag = none }
}

// A pointer that's down on the board.
import ./gesture { Gesture, Grip }
import ./plane { Edge, Point }

// Only the pointer that began a drag can move or end it. One that has gone too far for a tap
// doesn't become one by coming back.
pub data Drag { pointer: Int, gesture: Gesture, is_tap: Bool = true }

pub fn Drag.new(pointer: Int, point: Point, grip: Grip?, reach: Int) -> Drag {
  Drag { pointer, gesture: Gesture { path: Edge(point, point), grip, reach } }
}

pub fn Drag.move(edit self, pointer: Int, point: Point) {
  if pointer != @pointer { return }
  @gesture.path.to = point
  @is_tap = @is_tap and @gesture.is_tap()
}

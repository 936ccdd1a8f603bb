// A pointer that's down on the board.
import ./gesture { Gesture, Grip, cut_near }
import ./moves { Move }
import ./plane { Edge, Point }

// A drag that has gone too far for a tap doesn't become one by coming back.
pub data Drag { pointer: Int, gesture: Gesture, is_tap: Bool = true }

pub fn Drag.new(pointer: Int, point: Point, grip: Grip?, reach: Int) -> Drag {
  Drag { pointer, gesture: Gesture { path: Edge(point, point), grip, reach } }
}

pub fn Drag.move_to(edit self, point: Point) {
  @gesture.path.to = point
  @is_tap = @is_tap and @gesture.is_tap()
}

// What letting go does with the knife. A tap picks, unless it follows a hint, which can be that
// short.
pub fn Drag.as_move(self, cuts: [Edge], hints: [Edge] = []) -> Move {
  if not @is_tap or not @gesture.guided_by(hints).is_tap() { return :drag(@gesture) }
  :pick(cut_near(cuts, @gesture.path.from, @gesture.reach))
}

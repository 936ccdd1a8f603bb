// Shapes for the tests, whose areas and balance points are easy to work out by hand.
import ./piece { Piece }
import ./plane { Edge, Point }
import ./shapes { Oval, whole_piece }

pub fn line(x1: Int, y1: Int, x2: Int, y2: Int) -> Edge { Edge(Point(x1, y1), Point(x2, y2)) }

pub fn circle(x: Int, y: Int, radius: Int) -> Oval {
  Oval { center: Point(x, y), long_radius: radius, short_radius: radius }
}

// A rectangle of 4000 by 2000, with its top left corner at the origin.
pub fn slab(holes: [Oval] = []) -> Piece {
  whole_piece([Point(0, 0), Point(4000, 0), Point(4000, 2000), Point(0, 2000)], holes)
}

// A square of 3000, with a notch of 1000 by 2000 down the middle from the top.
pub fn horseshoe(holes: [Oval] = []) -> Piece {
  left = [Point(0, 3000), Point(0, 0), Point(1000, 0), Point(1000, 2000)]
  right = [Point(2000, 2000), Point(2000, 0), Point(3000, 0), Point(3000, 3000)]
  whole_piece(left[..] + right[..], holes)
}

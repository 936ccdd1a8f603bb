// Outlines for crumbs, holes and raisins.
import math { tau }
import ./piece { Piece, corner_spacing }
import ./plane { Edge, Point, rounded }
import ./ring { Ring }

// An ellipse, turned clockwise by `tilt` degrees.
pub data Oval { center: Point, long_radius: Int, short_radius: Int, tilt: Int = 0 }

// Its corners run clockwise.
pub fn Oval.corners(self, count: Size) -> List<Point> {
  tilt = F64(@tilt).to_radians()
  List.filled_by(count, i => {
    angle = tau * F64(i) / F64(count)
    (x, y) = (F64(@long_radius) * angle.cos(), F64(@short_radius) * angle.sin())
    @center.plus(rounded(x * tilt.cos() - y * tilt.sin(), x * tilt.sin() + y * tilt.cos()))
  })
}

// The polygon with these corners, with enough extra ones along its sides for cuts to end at.
pub fn ring_through(corners: [Point]) -> Ring {
  var dense = List<Point>()
  for i, corner in corners {
    next = corners[(i + 1) % corners.size]
    if next == corner { continue }
    dense.push(corner)
    dense.extend(Edge(corner, next).stops(corner_spacing))
  }

  Ring(dense)
}

// An uncut piece, whose outline has to run clockwise.
pub fn whole_piece(outline: [Point], holes: [Oval]) -> Piece {
  pierced(ring_through(outline), holes)
}

pub fn pierced(rim: Ring, holes: [Oval]) -> Piece {
  Piece { rim, holes: holes.map(hole => ring_through(hole.corners(28).reversed())) }
}

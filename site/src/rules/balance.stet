// Weighs a piece and finds its balance point, from its outline, its holes and its raisins.
import ./piece { Piece }
import ./plane { Edge, Point, nearest }
import ./shapes { Oval }

// A raisin weighs this many times as much as the same area of bread.
pub const raisin_density = 8

// The page draws a raisin with these same corners.
pub fn raisin_outline(raisin: Oval) -> List<Point> { raisin.corners(20) }

// A weight and its moments about the origin. To stay whole, the weight is kept at twice its real
// size and the moments at six times.
data Heft { weight: Int = 0, moment_x: Int = 0, moment_y: Int = 0 }

// Adds a polygon, as the triangles that its sides make with the origin. One that runs
// counterclockwise, as a hole does, comes out negative.
fn Heft.add(edit self, corners: [Point], density: Int) {
  for i, from in corners {
    to = corners[(i + 1) % corners.size]
    weight = (from.x * to.y - to.x * from.y) * density
    @weight += weight
    @moment_x += weight * (from.x + to.x)
    @moment_y += weight * (from.y + to.y)
  }
}

fn heft(piece: Piece, raisins: [Oval]) -> Heft {
  var total = Heft {}
  for ring in piece.rings() {
    corners = ring.corners()
    total.add(corners, 1)

    // The bread under a raisin has been counted already.
    for raisin in raisins {
      total.add(clipped(corners, raisin_outline(raisin)), raisin_density - 1)
    }
  }

  total
}

pub fn area(piece: Piece) -> Int { heft(piece, []).weight / 2 }

// It's none for a piece that weighs nothing.
pub fn balance_point(piece: Piece, raisins: [Oval]) -> Point? {
  Heft { weight, moment_x, moment_y } = heft(piece, raisins)
  if weight <= 0 { return none }
  Point(nearest(moment_x, 3 * weight), nearest(moment_y, 3 * weight))
}

// The part of a polygon that's inside a convex window, by Sutherland and Hodgman's method. So when
// a cut goes through a raisin, each piece gets just its own share.
fn clipped(corners: [Point], window: [Point]) -> List<Point> {
  var kept: List<Point> = corners
  for i, from in window {
    kept = right_of(Edge(from, window[(i + 1) % window.size]), kept)
  }

  kept
}

fn right_of(line: Edge, corners: [Point]) -> List<Point> {
  var kept = List<Point>()
  for i, corner in corners {
    if line.side(corner) > 0 { kept.push(corner) }
    next = corners[(i + 1) % corners.size]
    if Edge(corner, next).crossing(line) is some(crossing) { kept.push(crossing) }
  }

  kept
}

// Weighs a piece and finds its balance point, from its outline, its holes and its raisins.
import ./piece { Piece }
import ./plane { Edge, Point, nearest }
import ./ring { Ring }
import ./shapes { Oval }

part proofs/balance

// A raisin weighs this many times as much as the same area of bread.
pub const raisin_density = 8

const origin = Point(0, 0)

// The page draws a raisin with these same corners.
pub fn raisin_outline(raisin: Oval) -> List<Point> { raisin.corners(20) }

// What can be measured of a shape: its weight, and how hard that pulls it round a pivot in each
// direction. To stay whole, a weight is twice its real size and a pull is six times.
pub type Measure = weight | pull_x | pull_y

// The triangle between a pivot and an edge, whose weight acts at the mean of its three corners. One
// that runs counterclockwise comes out negative, and so takes away a notch or a hole.
spec fn triangle(measure: Measure, pivot: Point, edge: Edge) -> Int {
  (x1, y1) = (edge.from.x - pivot.x, edge.from.y - pivot.y)
  (x2, y2) = (edge.to.x - pivot.x, edge.to.y - pivot.y)
  match measure {
    :weight => x1 * y2 - x2 * y1
    :pull_x => (x1 * y2 - x2 * y1) * (x1 + x2)
    :pull_y => (x1 * y2 - x2 * y1) * (y1 + y2)
  }
}

spec fn bread(measure: Measure, pivot: Point, ring: Ring) -> Int {
  ring.edges.sum(edge => triangle(measure, pivot, edge))
}

spec fn fruit(measure: Measure, pivot: Point, ring: Ring, raisins: [Oval]) -> Int {
  raisins.sum(raisin => if share(ring, raisin) is some(part) {
    bread(measure, pivot, part)
  } else {
    0
  })
}

// A raisin weighs eight times as much as bread, which is seven more than the bread in its place.
spec fn filled(measure: Measure, pivot: Point, ring: Ring, raisins: [Oval]) -> Int {
  bread(measure, pivot, ring) + 7 * fruit(measure, pivot, ring, raisins)
}

pub spec fn measured(measure: Measure, pivot: Point, piece: Piece, raisins: [Oval]) -> Int {
  filled(measure, pivot, piece.rim, raisins)
    + piece.holes.sum(hole => filled(measure, pivot, hole, raisins))
}

pub fn area(piece: Piece) -> Int {
  claim every pivot: Point { result == measured(:weight, pivot, piece, []) / 2 }

  heft(piece, []).weight / 2
}

// It's none for a piece that weighs nothing.
pub fn balance_point(piece: Piece, raisins: [Oval]) -> Point? {
  claim (result is none) == (measured(:weight, origin, piece, raisins) <= 0)

  // Held here, the piece pulls no way harder than its weight would from half a unit off.
  claim if result is some(pivot) {
    weight = measured(:weight, pivot, piece, raisins)
    2 * measured(:pull_x, pivot, piece, raisins).abs() <= 3 * weight
      and 2 * measured(:pull_y, pivot, piece, raisins).abs() <= 3 * weight
  }

  Heft { weight, moment_x, moment_y } = heft(piece, raisins)
  if weight <= 0 { return none }
  Point(nearest(moment_x, 3 * weight), nearest(moment_y, 3 * weight))
}

// A weight, and its pulls about the origin, from which those about any other pivot follow.
data Heft { weight: Int = 0, moment_x: Int = 0, moment_y: Int = 0 }

spec fn Heft.about(self, measure: Measure, pivot: Point) -> Int {
  match measure {
    :weight => @weight
    :pull_x => @moment_x - 3 * pivot.x * @weight
    :pull_y => @moment_y - 3 * pivot.y * @weight
  }
}

fn heft(piece: Piece, raisins: [Oval]) -> Heft {
  claim every measure: Measure {
    every pivot: Point {
      result.about(measure, pivot) == measured(measure, pivot, piece, raisins)
    }
  }

  var total = Heft {}
  total.add_filled(piece.rim, raisins)
  for i, hole in piece.holes {
    invariant every measure: Measure {
      every pivot: Point {
        total.about(measure, pivot)
          == filled(measure, pivot, piece.rim, raisins)
            + piece.holes[..i].sum(done => filled(measure, pivot, done, raisins))
      }
    }

    total.add_filled(hole, raisins)
  }

  total
}

fn Heft.add_filled(edit self, ring: Ring, raisins: [Oval]) {
  claim every measure: Measure {
    every pivot: Point {
      @about(measure, pivot)
        == (old self).about(measure, pivot) + filled(measure, pivot, ring, raisins)
    }
  }

  @add(ring, 1)
  for i, raisin in raisins {
    invariant every measure: Measure {
      every pivot: Point {
        @about(measure, pivot)
          == (old self).about(measure, pivot) + filled(measure, pivot, ring, raisins[..i])
      }
    }

    // The bread under a raisin has been counted already.
    if share(ring, raisin) is some(part) { @add(part, raisin_density - 1) }
  }
}

// Adds a ring, as the triangles that its sides make with the origin.
fn Heft.add(edit self, ring: Ring, density: Int) {
  claim every measure: Measure {
    every pivot: Point {
      @about(measure, pivot)
        == (old self).about(measure, pivot) + density * bread(measure, pivot, ring)
    }
  }

  var weight = 0, moment_x = 0, moment_y = 0
  for edge in ring.edges {
    Edge { from, to } = edge
    twice_area = from.x * to.y - to.x * from.y
    weight += twice_area
    moment_x += twice_area * (from.x + to.x)
    moment_y += twice_area * (from.y + to.y)
  }

  prove every pivot: Point {
    bread(:weight, pivot, ring) == weight
      and bread(:pull_x, pivot, ring) == moment_x - 3 * pivot.x * weight
      and bread(:pull_y, pivot, ring) == moment_y - 3 * pivot.y * weight
  } by {
    moving_the_pivot(ring, pivot)
  }

  @weight += density * weight
  @moment_x += density * moment_x
  @moment_y += density * moment_y
}

// The part of the raisin that's inside the ring, which runs the same way round as the ring does.
fn share(ring: Ring, raisin: Oval) -> Ring? {
  corners = clipped(ring.corners(), raisin_outline(raisin))
  if corners.is_empty() { none } else { Ring(corners) }
}

// The part of a polygon that's inside a convex window, by Sutherland and Hodgman's method. So when
// a cut goes through a raisin, each piece gets just its own share.
fn clipped(take corners: List<Point>, window: [Point]) -> List<Point> {
  var kept = corners
  for i, from in window {
    kept = right_of(Edge(from, window[(i + 1) % window.size]), kept)
  }

  kept
}

fn right_of(line: Edge, corners: [Point]) -> List<Point> {
  var kept = List<Point>(), is_right = corners.size > 0 and line.side(corners[0]) > 0
  for i, corner in corners {
    if is_right { kept.push(corner) }
    next = corners[(i + 1) % corners.size]
    if (line.side(next) > 0) == is_right { continue }
    is_right = not is_right
    kept.push(Edge(corner, next).crossing(line) else panic("the edge doesn't cross the line"))
  }

  kept
}

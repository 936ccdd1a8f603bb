// A plain model of a piece, which reads its corners and shares no arithmetic with the rules. It
// shaves the piece into rows that are one unit tall, and weighs each stretch of each row.
import ./balance { area, balance_point, raisin_outline }
import ./piece { Piece }
import ./plane { Edge, Point }
import ./shapes { Oval }

data Stretch { left: F64, right: F64 }

// The stretches inside the outlines, by row, at `depth` below each row's top. A row is inside from
// the first side that it meets to the second, from the third to the fourth, and so on.
fn shave(outlines: [List<Point>], depth: F64) -> Map<Int, List<Stretch>> {
  var sides_met = Map<Int, List<F64>>()
  for corners in outlines {
    for i, from in corners {
      to = corners[(i + 1) % corners.size]
      for y in min(from.y, to.y)..max(from.y, to.y) {
        part = (F64(y - from.y) + depth) / F64(to.y - from.y)
        sides_met.get_or_insert(y, []).push(F64(from.x) + part * F64(to.x - from.x))
      }
    }
  }

  var rows = Map<Int, List<Stretch>>()
  for y, edit xs in sides_met {
    xs.sort_with((a, b) => a < b)
    rows[y] = List.filled_by(xs.size / 2, i => Stretch { left: xs[2 * i], right: xs[2 * i + 1] })
  }

  rows
}

fn outlines(piece: Piece) -> List<List<Point>> {
  [piece.rim.corners()] + piece.holes.map(hole => hole.corners())
}

data Scale { weight: F64 = 0.0, moment_x: F64 = 0.0, moment_y: F64 = 0.0 }

fn Scale.add(edit self, y: Int, stretch: Stretch, density: F64) {
  weight = density * max(stretch.right - stretch.left, 0.0)
  @weight += weight
  @moment_x += weight * (stretch.left + stretch.right) / 2.0
  @moment_y += weight * (F64(y) + 0.5)
}

fn weigh(piece: Piece, fruit: Map<Int, List<Stretch>>) -> Scale {
  var scale = Scale {}
  for y, row in shave(outlines(piece), 0.5) {
    for bread in row {
      scale.add(y, bread, 1.0)
      for raisin in fruit.get(y) else [] {
        (left, right) = (max(bread.left, raisin.left), min(bread.right, raisin.right))

        // The README says that a raisin weighs eight times as much as the bread that it replaces.
        scale.add(y, Stretch { left, right }, 8.0 - 1.0)
      }
    }
  }

  scale
}

// The rules round the balance point, and the places where a cut crosses a raisin, to whole units.
pub fn expect_weighed_as_by_rows(pieces: [Piece], raisins: [Oval]) {
  fruit = shave(raisins.map(raisin => raisin_outline(raisin)), 0.5)
  for piece in pieces {
    expect (F64(area(piece)) - weigh(piece, Map()).weight).abs() < 1.0
    scale = weigh(piece, fruit)
    found = balance_point(piece, raisins) else panic("the piece weighs nothing")
    expect (F64(found.x) - scale.moment_x / scale.weight).abs() <= 2.0
    expect (F64(found.y) - scale.moment_y / scale.weight).abs() <= 2.0
  }
}

// It tries the points that are just to either side of the outline, where a slip would show first.
pub fn expect_covered_as_by_rows(piece: Piece) {
  for y, row in shave(outlines(piece), 0.0) {
    if y % 37 != 0 { continue }
    ends = row.flat_map(stretch => [stretch.left, stretch.right])
    for x in ends.flat_map(end => [end.floor() - 1.0, end.ceil() + 1.0]) {
      if ends.any(end => (end - x).abs() < 0.001) { continue }
      is_inside = row.any(stretch => stretch.left < x < stretch.right)
      expect piece.covers(Point(x.to_int_clamped(), y)) == is_inside
    }
  }
}

// Solves for how far along each edge the two lines cross. Edges that are parallel are passed over,
// since if they overlap, the outline also has to meet one of them where it turns onto it.
fn do_meet(one: Edge, other: Edge) -> Bool {
  (x1, y1) = (F64(one.to.x - one.from.x), F64(one.to.y - one.from.y))
  (x2, y2) = (F64(other.to.x - other.from.x), F64(other.to.y - other.from.y))
  (x, y) = (F64(other.from.x - one.from.x), F64(other.from.y - one.from.y))
  turn = x1 * y2 - y1 * x2
  turn != 0.0 and 0.0 <= (x * y2 - y * x2) / turn <= 1.0 and 0.0 <= (x * y1 - y * x1) / turn <= 1.0
}

// A rim that never meets itself goes round one part, and holes that are inside it, and clear of it
// and of each other, can't divide that.
pub fn expect_in_one_part(piece: Piece) {
  rings = [piece.rim] + piece.holes
  edges = rings.flat_map(ring => ring.edges).filter(edge => edge.from != edge.to)
  for i, edge in edges {
    expect not edges[..i].any(other => {
      other.to != edge.from and edge.to != other.from and do_meet(edge, other)
    })
  }

  for hole in piece.holes {
    corner = hole.edges[0].from
    row = shave([piece.rim.corners()], 0.0).get(corner.y) else []
    expect row.any(stretch => stretch.left < F64(corner.x) < stretch.right)
  }
}

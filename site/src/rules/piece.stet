// A piece of crumb: a rim, with any air holes that no cut has opened.
import ./plane { Edge, Point }
import ./ring { Ring }
import ./tangle { has_tangle, is_untangled }

// Cuts begin and end at corners, so every outline has a corner at least this often.
pub const corner_spacing = 36

pub data Piece { rim: Ring, holes: List<Ring> = [] }

spec fn total_winding(rings: [Ring], point: Point) -> Int { rings.sum(ring => ring.winding(point)) }

// How many layers of this piece lie over the point, which is 1 where it has crumb and otherwise 0.
pub spec fn Piece.layers(self, point: Point) -> Int {
  @rim.winding(point) + total_winding(@holes, point)
}

pub fn Piece.covers(self, point: Point) -> Bool {
  claim result == (@layers(point) > 0)

  @rim.winding(point) + @holes.sum(hole => hole.winding(point)) > 0
}

pub fn Piece.rings(self) -> List<Ring> { [@rim] + @holes }

// The rim and the holes neither cross nor touch, themselves or each other.
pub fn Piece.is_in_one_part(self) -> Bool {
  claim result == is_untangled(@rim.edges + @holes.flat_map(hole => hole.edges))

  not has_tangle(@rim.edges + @holes.flat_map(hole => hole.edges))
}

// How far the point is from the rim or a hole, whichever is nearest.
pub fn Piece.clearance(self, point: Point) -> Int {
  claim result >= 0

  var least = Int.max_value()
  for ring in @rings() {
    for edge in ring.edges { least = min(least, edge.squared_distance(point)) }
  }

  least.isqrt()
}

// One stretch of a cut, which passes through solid crumb. It runs from the first corner of `entry`,
// by way of the points in `via`, to the first corner of `exit`.
pub data Seam { entry: Edge, via: List<Point>, exit: Edge }

// Opens a hole to the outside, by a seam that runs to it from the rim.
fn Piece.opened(self, seam: Seam) -> Piece? {
  claim if result is some(piece) {
    every point: Point { piece.layers(point) == @layers(point) }
  }

  rim = try @rim.starting_with(seam.entry)
  at = try @holes.find_where(hole => hole.edges.has(seam.exit))
  hole = try @holes[at].starting_with(seam.exit)
  Piece { rim: rim.joined(seam.via, hole), holes: @holes[..at] + @holes[at + 1..] }
}

// Parts the piece by a seam that runs from rim to rim.
fn Piece.parted(self, seam: Seam) -> (Piece, Piece)? {
  claim if result is some((one, other)) {
    every point: Point { one.layers(point) + other.layers(point) == @layers(point) }
  }

  rim = try @rim.starting_with(seam.entry)
  at = try rim.edges.find(seam.exit)
  if at == 0 { return none }
  (one_rim, other_rim) = rim.split(seam.via, at)
  var inside = List<Ring>(), outside = List<Ring>()
  for i, hole in @holes {
    invariant every point: Point {
      total_winding(inside, point) + total_winding(outside, point)
        == total_winding(@holes[..i], point)
    }

    if one_rim.winding(middle_of(hole)) > 0 { inside.push(hole) } else { outside.push(hole) }
  }

  (Piece { rim: one_rim, holes: inside }, Piece { rim: other_rim, holes: outside })
}

// A hole is convex, so this is well inside it. One of its corners could be right on a seam.
fn middle_of(hole: Ring) -> Point {
  Edge(hole.edges[0].from, hole.edges[hole.edges.size / 2].from).middle()
}

// Cuts the piece in two, by seams that run from the rim through any number of holes and back to the
// rim. It's none if the seams don't do that.
pub fn Piece.cut(self, seams: [Seam]) -> (Piece, Piece)? {
  claim if result is some((one, other)) {
    every point: Point { one.layers(point) + other.layers(point) == @layers(point) }
  }

  last = try seams.last()
  var piece = self
  for seam in seams[..seams.size - 1] { piece = try piece.opened(seam) }

  piece.parted(last)
}

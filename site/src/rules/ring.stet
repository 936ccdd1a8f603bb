// A closed outline, and the two ways in which a knife changes one.
//
// A knife only ever adds a seam between two corners that are already there, and adds it once in
// each direction. The two copies cancel, which is why cutting can't lose or invent any crumb.
import ./plane { Edge, Point }

part proofs/ring

spec fn is_path(edges: [Edge], from: Point, to: Point) -> Bool {
  edges.size > 0
    and edges[0].from == from
    and edges[edges.size - 1].to == to
    and every i in 1..edges.size { edges[i - 1].to == edges[i].from }
}

fn winding_of(edges: [Edge], point: Point) -> Int { edges.sum(edge => edge.winding(point)) }

fn path(from: Point, via: [Point], to: Point) -> List<Edge> {
  claim is_path(result, from, to)

  List.filled_by(via.size + 1, i => {
    Edge(if i == 0 { from } else { via[i - 1] }, if i == via.size { to } else { via[i] })
  })
}

fn backward(edges: [Edge]) -> List<Edge> {
  claim result.size == edges.size
  claim every i in 0..edges.size { result[i] == edges[edges.size - 1 - i].reversed() }
  claim every point: Point { winding_of(result, point) == -winding_of(edges, point) }

  var back = List<Edge>()
  for i, edge in reverse edges {
    invariant every point: Point { winding_of(back, point) == -winding_of(edges[i..], point) }

    back.push(edge.reversed())
  }

  back
}

// The crumb is on the right of each edge. So a rim runs clockwise, and a hole the other way.
pub type Ring { pub readonly edges: List<Edge> }
  claim @edges.size > 0 and is_path(@edges, @edges[0].from, @edges[0].from)

pub fn Ring.new(corners: [Point]) -> Ring {
  require corners.size > 0

  Ring { edges: path(corners[0], corners[1..], corners[0]) }
}

pub fn Ring.corners(self) -> List<Point> { @edges.map(edge => edge.from) }

// This is 1 inside a rim, -1 inside a hole, and 0 outside either.
pub fn Ring.winding(self, point: Point) -> Int { winding_of(@edges, point) }

// This is 1 inside a triangle that runs clockwise, -1 inside one that doesn't, and 0 outside.
spec fn in_triangle(apex: Point, edge: Edge, point: Point) -> Int {
  (a, b, c) = (Edge(apex, edge.from).side(point), edge.side(point), Edge(edge.to, apex).side(point))
  if a > 0 and b > 0 and c > 0 { 1 } else if a < 0 and b < 0 and c < 0 { -1 } else { 0 }
}

// The inside test is right. A ring covers just the ground of the triangles that its edges make with
// any apex, which are the ones that are weighed. This leaves out points in line with their sides.
pub proof fn covers_its_triangles(ring: Ring, apex: Point, point: Point) {
  require every edge in ring.edges {
    edge.side(point) != 0 and Edge(apex, edge.from).side(point) != 0
  }

  claim ring.winding(point) == ring.edges.sum(edge => in_triangle(apex, edge, point))

  fan_of_path(ring.edges, ring.edges.size, apex, point)
}

// The same ring, beginning with the given edge, or none if that isn't one of its edges.
pub fn Ring.starting_with(self, edge: Edge) -> Ring? {
  claim if result is some(ring) {
    every point: Point { ring.winding(point) == @winding(point) }
  }

  at = try @edges.find(edge)
  Ring { edges: @edges[at..] + @edges[..at] }
}

// Parts the ring along a seam from its first corner to corner number `at`.
pub fn Ring.split(self, via: [Point], at: Int) -> (Ring, Ring) {
  require 0 < at < @edges.size
  claim every point: Point {
    result.0.winding(point) + result.1.winding(point) == @winding(point)
  }

  seam = path(@edges[0].from, via, @edges[at].from)
  (Ring { edges: @edges[..at] + backward(seam) }, Ring { edges: @edges[at..] + seam })
}

// Makes one ring of two, by a seam between their first corners.
pub fn Ring.joined(self, via: [Point], other: Ring) -> Ring {
  claim every point: Point {
    result.winding(point) == @winding(point) + other.winding(point)
  }

  seam = path(@edges[0].from, via, other.edges[0].from)
  Ring { edges: @edges + seam + other.edges + backward(seam) }
}

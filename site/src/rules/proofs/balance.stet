// Why sums that are taken about the origin hold for any pivot.
part of balance

proof fn moving_the_pivot(ring: Ring, pivot: Point) {
  spec weight = bread(:weight, origin, ring)
  claim bread(:weight, pivot, ring) == weight
  claim bread(:pull_x, pivot, ring) == bread(:pull_x, origin, ring) - 3 * pivot.x * weight
  claim bread(:pull_y, pivot, ring) == bread(:pull_y, origin, ring) - 3 * pivot.y * weight

  along_a_path(ring.edges, ring.edges.size, :weight, pivot)
  along_a_path(ring.edges, ring.edges.size, :pull_x, pivot)
  along_a_path(ring.edges, ring.edges.size, :pull_y, pivot)
}

spec fn lever(measure: Measure, pivot: Point) -> Int {
  match measure {
    :weight => 0
    :pull_x => 3 * pivot.x
    :pull_y => 3 * pivot.y
  }
}

// The triangle between the origin, the pivot and a corner, measured about the pivot.
spec fn gap(measure: Measure, pivot: Point, corner: Point) -> Int {
  opaque
  triangle(measure, origin, Edge(pivot, corner))
    - lever(measure, pivot) * triangle(:weight, origin, Edge(pivot, corner))
}

proof fn along_an_edge(edge: Edge, measure: Measure, pivot: Point) {
  claim triangle(measure, pivot, edge)
    == triangle(measure, origin, edge)
      - lever(measure, pivot) * triangle(:weight, origin, edge)
      + gap(measure, pivot, edge.from)
      - gap(measure, pivot, edge.to)
}

// The gaps between neighbors cancel, which leaves just those at the two ends.
proof fn along_a_path(edges: [Edge], count: Int, measure: Measure, pivot: Point) {
  require 1 <= count <= edges.size, every i in 1..edges.size { edges[i - 1].to == edges[i].from }
  claim edges[..count].sum(edge => triangle(measure, pivot, edge))
    == edges[..count].sum(edge => triangle(measure, origin, edge))
      - lever(measure, pivot) * edges[..count].sum(edge => triangle(:weight, origin, edge))
      + gap(measure, pivot, edges[0].from)
      - gap(measure, pivot, edges[count - 1].to)

  along_an_edge(edges[count - 1], measure, pivot)
  if count > 1 { along_a_path(edges, count - 1, measure, pivot) }
}

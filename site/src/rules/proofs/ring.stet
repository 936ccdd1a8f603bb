// The steps toward `covers_its_triangles`.
part of ring

// Each spoke is in two triangles, once each way, which leaves just those at the two ends.
proof fn fan_of_path(edges: [Edge], count: Int, apex: Point, point: Point) {
  require 1 <= count <= edges.size, is_path(edges, edges[0].from, edges[0].from)
  require every edge in edges {
    edge.side(point) != 0 and Edge(apex, edge.from).side(point) != 0
  }

  claim edges[..count].sum(edge => in_triangle(apex, edge, point))
    == Edge(apex, edges[0].from).winding(point)
      + winding_of(edges[..count], point)
      - Edge(apex, edges[count - 1].to).winding(point)

  one_triangle(apex, edges[count - 1], point)
  if count > 1 { fan_of_path(edges, count - 1, apex, point) }
}

proof fn one_triangle(apex: Point, edge: Edge, point: Point) {
  spec (out, back) = (Edge(apex, edge.from), Edge(apex, edge.to))

  require edge.side(point) != 0, out.side(point) != 0, back.side(point) != 0

  claim in_triangle(apex, edge, point)
    == out.winding(point) + edge.winding(point) - back.winding(point)

  // The three sides' distances weight the opposite corners, whose mean is then the point.
  prove out.side(point) * (edge.to.y - point.y)
      + edge.side(point) * (apex.y - point.y)
      - back.side(point) * (edge.from.y - point.y)
    == 0
}

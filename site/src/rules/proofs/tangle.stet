// The steps toward `no_meeting_is_missed`.
part of tangle

proof fn ranges_overlap(a: Int, b: Int, part: Int, c: Int, d: Int, other_part: Int, whole: Int) {
  require 0 <= part <= whole, 0 <= other_part <= whole, whole > 0
  require blend(a, b, part, whole) == blend(c, d, other_part, whole)
  claim min(a, b) <= max(c, d) and min(c, d) <= max(a, b)
}

proof fn meeting_reaches_line(edge: Edge, line: Edge, part: Int, line_part: Int, whole: Int) {
  require 0 <= part <= whole, whole > 0
  require blend(edge.from.x, edge.to.x, part, whole)
    == blend(line.from.x, line.to.x, line_part, whole)
  require blend(edge.from.y, edge.to.y, part, whole)
    == blend(line.from.y, line.to.y, line_part, whole)
  claim reaches_line(edge, line)

  prove blend(line.side(edge.from), line.side(edge.to), part, whole)
    == (line.to.x - line.from.x) * (
      blend(edge.from.y, edge.to.y, part, whole) - blend(line.from.y, line.to.y, line_part, whole)
    )
      - (line.to.y - line.from.y) * (
        blend(edge.from.x, edge.to.x, part, whole) - blend(line.from.x, line.to.x, line_part, whole)
      )

  // The meeting point is on the line, so the edge's ends can't both be to one side of it.
  prove blend(line.side(edge.from), line.side(edge.to), part, whole) == 0

  blend_is_between(line.side(edge.from), line.side(edge.to), part, whole)
}

proof fn blend_is_between(from: Int, to: Int, part: Int, whole: Int) {
  require 0 <= part <= whole
  claim min(from, to) * whole <= blend(from, to, part, whole) <= max(from, to) * whole
}

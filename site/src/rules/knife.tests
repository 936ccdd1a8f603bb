import ./samples { circle, horseshoe, line, slab }

fn halves(piece: Piece, stroke: Edge) -> (Piece, Piece) {
  piece.cut(chords(piece, stroke)[0].seams) else panic("the chord didn't cut the piece")
}

test "a chord runs from rim to rim, however short the stroke" {
  found = chords(slab(), line(1000, 900, 1000, 1000))
  expect found.map(chord => chord.ends) == [line(1000, 0, 1000, 2000)]
}

test "a line that misses, or has no direction, has no chords" {
  expect chords(slab(), line(-50, 0, -50, 100)).is_empty()
  expect chords(slab(), line(500, 500, 500, 500)).is_empty()
}

test "a line across both arms of a horseshoe has a chord in each" {
  found = chords(horseshoe(), line(0, 500, 100, 500))
  expect found.map(chord => chord.ends) == [line(0, 500, 1000, 500), line(2000, 500, 3000, 500)]
}

test "cutting one arm of a horseshoe leaves the other on" {
  (tip, rest) = halves(horseshoe(), line(0, 500, 100, 500))
  expect tip.covers(Point(500, 200)) and not tip.covers(Point(2500, 200))
  expect rest.covers(Point(2500, 200)) and not rest.covers(Point(500, 200))
}

test "a hole that the cut misses stays with the piece that surrounds it" {
  (right, left) = halves(slab([circle(700, 1000, 300)]), line(2000, 0, 2000, 100))
  expect left.holes.size == 1 and right.holes.is_empty()
  expect left.covers(Point(200, 1000)) and not left.covers(Point(700, 1000))
}

test "a cut carries on through holes, and leaves a bite in each side" {
  holey = slab([circle(1000, 1000, 300), circle(3000, 1000, 300)])
  (top, bottom) = halves(holey, line(0, 1000, 100, 1000))
  expect top.holes.is_empty() and bottom.holes.is_empty()
  expect top.covers(Point(2000, 900)) and bottom.covers(Point(2000, 1100))
  expect not top.covers(Point(1000, 900)) and not bottom.covers(Point(3000, 1100))
}

test "seams that stop at a hole cut nothing" {
  holey = slab([circle(1000, 1000, 300)])
  expect holey.cut(chords(holey, line(0, 1000, 100, 1000))[0].seams[..1]) is none
}

test "clearance is the distance to the nearest edge, including a hole's" {
  expect slab().clearance(Point(1500, 800)) == 800
  expect slab([circle(1000, 1000, 300)]).clearance(Point(1500, 1000)) == 200
}

// Rounding can put the seam just the other side of the corner that the line touches.
test "a hole that the cut only touches stays with the piece that surrounds it" {
  holey = slab([circle(2000, 1000, 500)])
  corner = holey.holes[0].edges[0].from
  along = Point(2000, 1000).angle_to(corner) + F64(each(85..=95)).to_radians()
  (near, far) = (corner.toward(along, 400.0), corner.toward(along, -400.0))
  (one, other) = halves(holey, each(Edge(corner, near), Edge(corner, far)))
  expect not one.covers(Point(2000, 1000)) and not other.covers(Point(2000, 1000))
}

const square = Ring([Point(0, 0), Point(10, 0), Point(10, 10), Point(0, 10)])

test "a rim winds once about the points inside it" {
  expect square.winding(Point(5, 5)) == 1
  expect square.winding(Point(-5, 5)) == 0 and square.winding(Point(15, 5)) == 0
}

test "a split gives each side its own corners and the seam" {
  (upper, lower) = square.split([Point(6, 4)], 2)
  expect upper.corners() == [Point(0, 0), Point(10, 0), Point(10, 10), Point(6, 4)]
  expect lower.corners() == [Point(10, 10), Point(0, 10), Point(0, 0), Point(6, 4)]
}

test "a hole that's joined to the rim is still empty" {
  hole = Ring([Point(3, 3), Point(3, 7), Point(7, 7), Point(7, 3)])
  opened = square.joined([], hole)
  expect opened.winding(Point(5, 5)) == 0 and opened.winding(Point(8, 5)) == 1
}

test "a ring can only start with an edge of its own" {
  edge = Edge(Point(10, 10), Point(0, 10))
  expect square.starting_with(edge)?.edges.first() == edge
  expect square.starting_with(edge.reversed()) is none
}

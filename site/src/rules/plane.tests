const eastward = Edge(Point(0, 0), Point(100, 0))

expect nearest(7, 2) == 4 and nearest(-7, 3) == -2 and nearest(-8, 3) == -3

test "south is on the right of someone who walks east" {
  expect eastward.side(Point(30, 5)) > 0
  expect eastward.side(Point(30, -5)) < 0
  expect eastward.side(Point(300, 0)) == 0
}

test "an edge crosses a line anywhere along that line, but only between its own ends" {
  expect Edge(Point(500, -10), Point(540, 30)).crossing(eastward) == Point(510, 0)
  expect Edge(Point(50, 10), Point(50, 30)).crossing(eastward) is none
}

test "the distance to an edge is to its nearest point" {
  expect eastward.squared_distance(Point(40, -7)) == 7 * 7
  expect eastward.squared_distance(Point(103, 4)) == 5 * 5
  expect eastward.squared_distance(Point(-6, 8)) == 10 * 10
  expect Edge(Point(0, 0), Point(0, 0)).squared_distance(Point(3, 4)) == 5 * 5
}

test "the distance to an edge's line is measured beyond its ends too, however far off" {
  expect eastward.squared_distance_to_line(Point(900, -7)) == 7 * 7
  (low, high) = (-1_000_000, 1_000_000)
  diagonal = Edge(Point(low, low), Point(high, high))
  expect diagonal.squared_distance_to_line(Point(low, high)) == 2 * high * high
  expect diagonal.squared_distance_to_line(Point(1, 0)) == 1
}

test "stops are evenly spaced and leave out the ends" {
  expect eastward.stops(30) == [Point(25, 0), Point(50, 0), Point(75, 0)]
  expect eastward.stops(101).is_empty()
}

// Points and edges. Coordinates are whole numbers, so that every test of which side a point lies
// on is exact. A unit is about a tenth of a pixel, and y points down.
import math { tau }

part proofs/plane

// This is a hundred times the size of the board, and small enough that no product overflows.
pub type Coordinate = Int where -1_000_000 <= it <= 1_000_000

pub data Point { x: Coordinate, y: Coordinate }

pub fn Point.new(x: Coordinate, y: Coordinate) -> Point { Point { x, y } }

pub fn Point.plus(self, other: Point) -> Point { Point(@x + other.x, @y + other.y) }
pub fn Point.minus(self, other: Point) -> Point { Point(@x - other.x, @y - other.y) }

pub fn Point.squared_distance(self, other: Point) -> Int {
  (@x - other.x) * (@x - other.x) + (@y - other.y) * (@y - other.y)
}

pub fn Point.distance(self, other: Point) -> Int { @squared_distance(other).isqrt() }

// The direction of `other` from here, in radians clockwise from the right.
pub fn Point.angle_to(self, other: Point) -> F64 {
  F64(other.y - @y).atan2(F64(other.x - @x)).floor_mod(tau)
}

// The point that's `distance` from here in the direction `angle`.
pub fn Point.toward(self, angle: F64, distance: F64) -> Point {
  @plus(rounded(distance * angle.cos(), distance * angle.sin()))
}

pub fn rounded(x: F64, y: F64) -> Point {
  Point(x.round().to_int_clamped(), y.round().to_int_clamped())
}

// Divides, and rounds to the nearest whole number.
pub fn nearest(dividend: Int, divisor: Int) -> Int {
  require divisor > 0
  claim 2 * (result * divisor - dividend).abs() <= divisor

  (2 * dividend + divisor).floor_div(2 * divisor)
}

pub data Edge { from: Point, to: Point }

pub fn Edge.new(from: Point, to: Point) -> Edge { Edge { from, to } }

pub fn Edge.reversed(self) -> Edge { Edge(@to, @from) }
pub fn Edge.length(self) -> Int { @from.distance(@to) }
pub fn Edge.middle(self) -> Point { @part_way(1, 2) }

// How far apart the two edges' starts are, and their ends, added together.
pub fn Edge.drift_from(self, other: Edge) -> Int {
  @from.distance(other.from) + @to.distance(other.to)
}

// The same edge, moved this far to its right.
pub fn Edge.slid(self, distance: Int) -> Edge {
  shift = Point(0, 0).toward(@from.angle_to(@to) + tau / 4.0, F64(distance))
  Edge(@from.plus(shift), @to.plus(shift))
}

pub fn Edge.part_way(self, part: Int, whole: Int) -> Point {
  require whole > 0

  step = @to.minus(@from)
  @from.plus(Point(nearest(step.x * part, whole), nearest(step.y * part, whole)))
}

// This is positive if the point is to the right of someone who walks along the edge, negative if
// it's to their left, and zero if it's in line.
pub fn Edge.side(self, point: Point) -> Int {
  (@to.x - @from.x) * (point.y - @from.y) - (@to.y - @from.y) * (point.x - @from.x)
}

// How far the point lies in the edge's direction, where the edge itself runs from 0 to `span()`.
pub fn Edge.along(self, point: Point) -> Int {
  (@to.x - @from.x) * (point.x - @from.x) + (@to.y - @from.y) * (point.y - @from.y)
}

pub fn Edge.span(self) -> Int { @from.squared_distance(@to) }

// Where this edge crosses the endless line through `line`. A point on the line counts as being to
// its left, so that a line through a corner never crosses there twice in the same direction.
pub fn Edge.crossing(self, line: Edge) -> Point? {
  (start, end) = (line.side(@from), line.side(@to))
  if (start > 0) == (end > 0) { return none }
  @part_way(start.abs(), start.abs() + end.abs())
}

pub fn Edge.nearest_to(self, point: Point) -> Point {
  (far, end) = (@along(point), @span())
  if far <= 0 { @from } else if far >= end { @to } else { @part_way(far, end) }
}

pub fn Edge.squared_distance(self, point: Point) -> Int {
  point.squared_distance(@nearest_to(point))
}

// This is to the endless line through the edge. It's rounded up, so only a point in line has 0.
pub fn Edge.squared_distance_to_line(self, point: Point) -> Int {
  require @span() > 0
  claim (result - 1) * @span() < @side(point) * @side(point) <= result * @span()
  claim result >= 0
  claim never panics

  // It's no further from the line than from the edge's start, so the answer fits.
  proof within_range(@to.x - @from.x, @to.y - @from.y, point.x - @from.x, point.y - @from.y)
  side = i128(@side(point))
  Int(-(-side * side).floor_div(@span()))
}

// A ray that runs right from the point scores 1 for an edge that it meets going down, and -1 for
// one going up. Round a closed ring, that adds up to how often the ring winds about the point.
pub fn Edge.winding(self, point: Point) -> Int {
  if @from.y <= point.y < @to.y and @side(point) > 0 { return 1 }
  if @to.y <= point.y < @from.y and @side(point) < 0 { return -1 }
  0
}

// Evenly spaced points strictly between the edge's ends, no further apart than `spacing`.
pub fn Edge.stops(self, spacing: Int) -> List<Point> {
  require spacing > 0

  steps = @length() / spacing + 1
  List.filled_by(steps - 1, i => @part_way(i + 1, steps))
}

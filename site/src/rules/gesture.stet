// What a drag does to the cuts: it draws new ones, or moves one by a grip.
import math { pi }
import ./piece { Piece }
import ./plane { Edge, Point }
import ./slices { Slices }

// A stroke that's any shorter is a tap or a slip.
const shortest_stroke = 250

// The grips at a cut's ends sit this far in, so that they're clear of the cuts that it meets.
const grip_inset = 330

pub type Part = start | middle | end

// `cut` is a position in `Slices.cuts`.
pub data Grip { cut: Int, part: Part }

pub fn grip_point(cut: Edge, part: Part) -> Point {
  length = max(cut.length(), 1)
  inset = min(grip_inset, length / 6)
  match part {
    :start => cut.part_way(inset, length)
    :middle => cut.middle()
    :end => cut.part_way(length - inset, length)
  }
}

pub fn grip_near(cuts: [Edge], point: Point, reach: Int) -> Grip? {
  var nearest: Grip? = none, least = reach + 1
  for cut, edge in cuts {
    for part in Part.all {
      distance = grip_point(edge, part).distance(point)
      if distance < least {
        nearest = Grip { cut, part }
        least = distance
      }
    }
  }

  nearest
}

// The middle grip slides the cut, and an end grip swings it about the grip at its other end. It
// keeps its length, so that it doesn't stray into the next piece.
fn moved(cut: Edge, part: Part, shift: Point) -> Edge {
  (start, end) = (grip_point(cut, :start), grip_point(cut, :end))
  length = F64(start.distance(end))
  match part {
    :start => Edge(end.toward(end.angle_to(start.plus(shift)), length), end)
    :middle => Edge(start.plus(shift), end.plus(shift))
    :end => Edge(start, start.toward(start.angle_to(end.plus(shift)), length))
  }
}

// A drag from `path.from` to `path.to`, which holds a grip or else draws.
pub data Gesture { path: Edge, grip: Grip? = none }

pub fn Gesture.applied_to(self, slices: Slices) -> Slices {
  claim identical(result.whole, slices.whole)

  if @is_tap() { return slices }
  grip = @grip else return with_stroke(slices, @path)

  // The later cuts are made afresh, so one that ends at this cut goes on doing so.
  var cuts = slices.cuts
  cuts[grip.cut] = moved(cuts[grip.cut], grip.part, @path.to.minus(@path.from))
  Slices(slices.whole, cuts)
}

// The crumb after a player has dragged along each of these in turn.
pub fn drawn(whole: Piece, strokes: [Edge]) -> Slices {
  claim identical(result.whole, whole)

  var slices = Slices(whole, [])
  for path in strokes { slices = (Gesture { path }).applied_to(copy slices) }
  slices
}

pub fn Gesture.is_tap(self) -> Bool {
  @path.length() < (if @grip is none { shortest_stroke } else { 1 })
}

// A stroke that passes squarely between the first of these points and its nearest neighbor.
pub fn stroke_between(points: [Point]) -> Edge {
  first = points[0]
  neighbor = points[1..].min_by(point => point.distance(first)) else panic("there's only one point")
  middle = Edge(first, neighbor).middle()
  across = first.angle_to(neighbor) + pi / 2.0
  Edge(middle.toward(across, -1200.0), middle.toward(across, 1200.0))
}

fn with_stroke(take slices: Slices, stroke: Edge) -> Slices {
  var after = slices
  for cut in after.cuts_meant_by(stroke) { after.cut(cut) }
  after
}

// What a drag does to the cuts: it draws new ones, or moves one by a grip.
import math { pi }
import ./knife { Aim, chords }
import ./moving { remake_later_cuts }
import ./piece { Piece }
import ./plane { Edge, Point }
import ./slices { Slices, is_kept }
import ./strokes { lies_along, with_stroke }

// A stroke that's any shorter is a tap or a slip.
const shortest_stroke = 250

// The grips at a cut's ends sit this far in, so that they're clear of the cuts that it meets.
const grip_inset = 330

pub type Part = start | middle | end

// `cut` is a position in `Slices.cuts`.
pub data Grip { cut: Int, part: Part }

pub fn grip_point(cut: Edge, part: Part) -> Point {
  length = max(cut.length(), 1)
  inset = min(grip_inset, length / 6)
  match part {
    :start => cut.part_way(inset, length)
    :middle => cut.middle()
    :end => cut.part_way(length - inset, length)
  }
}

// The nearest of this cut's grips, if any is within reach.
pub fn grip_near(cut: Edge, point: Point, reach: Int) -> Part? {
  part = try Part.all.min_by(part => grip_point(cut, part).distance(point))
  if grip_point(cut, part).distance(point) <= reach { part } else { none }
}

// The position of the nearest cut within reach, and of the earlier if there's a tie.
pub fn cut_near(cuts: [Edge], point: Point, reach: Int) -> Int? {
  claim (result is none) == every cut in cuts { cut.squared_distance(point).isqrt() > reach }
  claim if result is some(at) {
    0 <= at < cuts.size and every i, cut in cuts {
      (cuts[at].squared_distance(point), at) <= (cut.squared_distance(point), i)
    }
  }

  least = try cuts.map(cut => cut.squared_distance(point)).min()
  if least.isqrt() > reach { return none }
  cuts.find_where(cut => cut.squared_distance(point) == least)
}

// The middle grip slides the cut, and an end grip swings it about the grip at its other end. It
// keeps its length, so that it doesn't stray into the next piece.
fn moved(cut: Edge, part: Part, shift: Point) -> Edge {
  (start, end) = (grip_point(cut, :start), grip_point(cut, :end))
  length = F64(start.distance(end))
  match part {
    :start => Edge(end.toward(end.angle_to(start.plus(shift)), length), end)
    :middle => Edge(start.plus(shift), end.plus(shift))
    :end => Edge(start, start.toward(start.angle_to(end.plus(shift)), length))
  }
}

// Both of the stroke's ends are within reach of the hint's endless line, and it runs beside more
// than half of the hint.
spec fn could_follow(stroke: Edge, hint: Edge, reach: Int) -> Bool {
  (one, other) = (hint.along(stroke.from), hint.along(stroke.to))
  2 * (min(max(one, other), hint.span()) - max(min(one, other), 0)) > hint.span()
    and hint.squared_distance_to_line(stroke.from) <= reach * reach
    and hint.squared_distance_to_line(stroke.to) <= reach * reach
}

// Of the hints that a stroke could follow, it follows the nearest, and the earlier on a tie.
pub spec fn follows(stroke: Edge, hints: [Edge], at: Int, reach: Int) -> Bool {
  0 <= at < hints.size and could_follow(stroke, hints[at], reach) and every i, hint in hints {
    if could_follow(stroke, hint, reach) {
      (squared_gap(stroke, hints[at]), at) <= (squared_gap(stroke, hint), i)
    }
  }
}

// A stroke that follows a hint with no reach at all is right on its line, so it follows that hint
// with any reach.
pub proof fn following_exactly(stroke: Edge, hints: [Edge], at: Int, reach: Int) {
  require follows(stroke, hints, at, 0)
  claim follows(stroke, hints, at, reach)
}

// A drag from `path.from` to `path.to`, which holds a grip or else draws. `reach` is how near its
// pointer has to come to a grip, a cut or a hint.
pub data Gesture { path: Edge, grip: Grip? = none, reach: Int = 0 }

// A stroke that follows one of these hints becomes that hint. Any other drag stays as it is.
pub fn Gesture.guided_by(self, hints: [Edge]) -> Gesture {
  claim every at, hint in hints {
    if @grip is none and follows(@path, hints, at, @reach) { result.path == hint }
  }

  claim result == self
    or (@grip is none
      and any at, hint in hints { follows(@path, hints, at, @reach) and result.path == hint })

  if @grip is not none { return self }
  at = hint_followed(@path, hints, @reach) else return self
  Gesture { ..self, path: hints[at] }
}

pub fn hint_followed(stroke: Edge, hints: [Edge], reach: Int) -> Int? {
  claim if result is some(at) {
    follows(stroke, hints, at, reach)
  } else {
    every hint in hints { not could_follow(stroke, hint, reach) }
  }

  var nearest: Int? = none, least = reach * reach + 1
  for at, hint in hints {
    invariant if nearest is some(i) {
      i < at and follows(stroke, hints[..at], i, reach) and least == squared_gap(stroke, hints[i])
    } else {
      least == reach * reach + 1
        and every other in hints[..at] { not could_follow(stroke, other, reach) }
    }

    if not runs_beside(stroke, hint) { continue }
    gap = squared_gap(stroke, hint)
    if gap < least { (nearest, least) = (at, gap) }
  }

  nearest
}

// How far the stroke is from the hint's line, going by its farther end.
fn squared_gap(stroke: Edge, hint: Edge) -> Int {
  require hint.span() > 0
  claim never panics

  max(hint.squared_distance_to_line(stroke.from), hint.squared_distance_to_line(stroke.to))
}

// Whether the stroke is beside more than half of the hint, in either direction.
fn runs_beside(stroke: Edge, hint: Edge) -> Bool {
  start = hint.along(stroke.from).clamp(0, hint.span())
  end = hint.along(stroke.to).clamp(0, hint.span())
  2 * (end - start).abs() > hint.span()
}

// The pieces, and the position of the cut that shows its grips.
pub data Carving { slices: Slices, picked: Int? = none }

// The cut whose grip is held stays picked, unless it's gone.
pub fn Gesture.applied_to(self, slices: Slices) -> Carving {
  claim identical(result.slices.whole, slices.whole)
  claim if @grip is none {
    is_kept(slices.cuts, result.slices.cuts) and result.picked is none
  }

  claim if @grip is none and result.slices.cuts.size == slices.cuts.size {
    identical(result.slices, slices)
  }

  // Moving a cut leaves the earlier ones alone.
  claim if @grip is some(grip) and 0 <= grip.cut < slices.cuts.size {
    is_kept(slices.cuts[..grip.cut], result.slices.cuts)
      and if result.picked is some(cut) { 0 <= cut < result.slices.cuts.size }
  }

  // Every cut that a stroke makes lies along it.
  claim if @grip is none {
    every i in slices.cuts.size..result.slices.cuts.size {
      lies_along(result.slices.cuts[i], @path)
    }
  }

  if @is_tap() { return Carving { slices, picked: @grip?.cut } }
  grip = @grip else return Carving { slices: with_stroke(slices, @path) }
  var after = slices.before(grip.cut)
  is_made = after.cut(moved(slices.cuts[grip.cut], grip.part, @path.to.minus(@path.from)))
  picked = if is_made { some(after.cuts.size - 1) } else { none }
  remake_later_cuts(edit after, grip.cut, slices)
  Carving { slices: after, picked }
}

// The crumb after a player has dragged along each of these in turn.
pub fn drawn(whole: Piece, strokes: [Edge]) -> Slices {
  claim identical(result.whole, whole)

  last = strokes.last() else return Slices(whole)
  (Gesture { path: last }).applied_to(drawn(whole, strokes[..strokes.size - 1])).slices
}

pub fn Gesture.is_tap(self) -> Bool {
  @path.length() < (if @grip is none { shortest_stroke } else { 1 })
}

// The crumb with one more cut, which leaves some of the points in this piece on each side. A line
// can cross a bent piece in several places, and only some of those part the points.
pub fn cut_between(slices: Slices, piece: Piece, points: [Point]) -> Slices? {
  line = line_between(points)
  for chord in chords(piece, line).sorted_by(chord => -chord.overlap(Aim(line))) {
    var after = copy slices
    if not after.cut(chord.ends) { continue }
    if after.pieces.count(part => points.any(point => part.covers(point))) == 2 { return after }
  }

  none
}

// A line that passes squarely between the first of these points and its nearest neighbor.
fn line_between(points: [Point]) -> Edge {
  first = points[0]
  neighbor = points[1..].min_by(point => point.distance(first)) else panic("there's only one point")
  middle = Edge(first, neighbor).middle()
  across = first.angle_to(neighbor) + pi / 2.0
  Edge(middle.toward(across, -1200.0), middle.toward(across, 1200.0))
}

// What becomes of the later cuts that end on one that's slid or swung.
import random
import ../levels/catalog
import ../levels/examples { Handmade }
import ./gesture { Gesture, Grip, Part, drawn }
import ./piece { Piece }
import ./plane { Edge, Point }
import ./samples { anywhere, circle, line, slab, sliced, through }

// It's none if the cut was moved off the crumb.
fn moved(slices: Slices, cut: Int, part: Part, shift: Point) -> Slices? {
  after = (Gesture { path: Edge(Point(0, 0), shift), grip: Grip { cut, part } }).applied_to(slices)
  if after.picked is none { none } else { after.slices }
}

// This is 1 if the later cut ends on the other's right, and -1 if on its left. Two cuts that
// only share an end, as the arms of a cross do, both end on a third.
fn side_ended_on(cut: Edge, later: Edge) -> Int? {
  for (end, far) in [(later.from, later.to), (later.to, later.from)] {
    if min(cut.from.distance(end), cut.to.distance(end)) <= 2 { continue }
    if cut.squared_distance(end) <= 2 {
      return if cut.side(far) > 0 { 1 } else { -1 }
    }
  }

  none
}

// The piece that a cut left on one side of it.
fn half(slices: Slices, cut: Int, side: Int) -> Piece {
  beside = slices.cuts[cut].slid(8 * side).stops(20)
  slices.before(cut + 1).pieces.max_by(piece => beside.count(point => piece.covers(point)))
    else panic("there are no pieces")
}

// Points along the whole width of the board that are in line with this cut.
fn in_line_with(cut: Edge) -> List<Point> {
  angle = cut.from.angle_to(cut.to)
  Edge(cut.from.toward(angle, -9000.0), cut.from.toward(angle, 9000.0)).stops(150)
}

test "however far a cut moves, one that ended on it stays on its own side if there's room there" (
  crumb: Handmade,
  part: Part,
  seed: Int,
) {
  set_time_limit(120s)
  var rng = random.new(seed)
  strokes = List.filled_by(4, _ => Edge(anywhere(edit rng, 4000), anywhere(edit rng, 4000)))
  before = drawn(catalog.recipe(crumb).uncut(), strokes)
  for cut in 0..min(before.cuts.size, 3) {
    after = moved(before, cut, part, anywhere(edit rng, 3000)) else continue
    for later in before.aims()[cut + 1..] {
      own = half(after, cut, side_ended_on(before.cuts[cut], later.stretch) else continue)
      points = in_line_with(later.stretch).filter(point => own.covers(point))
      is_cut_there = after.aims()[cut + 1..].any(remade => {
        later.line.squared_distance_to_line(remade.stretch.middle()) <= 36 * 36
          and remade.stretch.stops(20).any(point => own.covers(point))
      })

      expect is_cut_there or not points.any(point => {
        after.pieces.any(piece => piece.covers(point) and piece.clearance(point) > 250)
      })
    }
  }
}

// Neither First Bite nor Cold Toast has a bay that could come between the two.
test "with nothing in between, the arms of a cross or a T go on meeting the cut that's moved" (
  is_toast: Bool,
  is_cross: Bool,
  part: Part,
  seed: Int,
) {
  set_time_limit(120s)
  var rng = random.new(seed)
  (crumb, hub) = (catalog.recipe(if is_toast { 4 } else { 1 }).uncut(), anywhere(edit rng, 1000))
  (upright, across) = (through(edit rng, hub), through(edit rng, hub))
  before = drawn(crumb, [upright, if is_cross { across } else { Edge(hub, across.to) }])
  after = moved(before, 0, part, anywhere(edit rng, 2500)) else return
  meeting = after.cuts[0].crossing(across) else return

  // An arm that's nearly in line with the cut, or is near the rim, may be too thin to make.
  turn = after.cuts[0].from.angle_to(after.cuts[0].to) - across.from.angle_to(across.to)
  if turn.sin().abs() < 0.2 or not crumb.covers(meeting) or crumb.clearance(meeting) < 600 {
    return
  }

  for arm in before.cuts[1..] {
    side = side_ended_on(before.cuts[0], arm) else continue
    expect after.cuts[1..].any(remade => side_ended_on(after.cuts[0], remade) == side)
  }
}

const down_the_middle = line(2000, 0, 2000, 2000)

fn slid_by(x: Int, crumb: Piece, later: [Edge]) -> List<Edge> {
  after =
    moved(sliced(crumb, [down_the_middle] + later), 0, :middle, Point(x, 0)) else panic("it's gone")
  after.cuts[1..]
}

test "an arm that ended at a hole which the cut opened stays on its own side" {
  holey = slab([circle(2000, 1000, 300)])
  expect slid_by(1500, holey, [line(2400, 1000, 4000, 1000)]) == [line(3500, 1000, 4000, 1000)]
}

test "an arm that a hole now splits in two keeps the part that meets the cut, however short" {
  crumb = slab([circle(3000, 1000, 300)])
  before = sliced(crumb, [line(1000, 0, 1000, 2000), line(1000, 1200, 4000, 1200)])

  // This swings the cut's top to the right, until it runs through the hole above the arm.
  after = moved(before, 0, :start, Point(3000, 30)) else panic("it's gone")
  expect after.pieces.all(piece => piece.holes.is_empty())
  expect side_ended_on(after.cuts[0], after.cuts[1])
    == side_ended_on(before.cuts[0], before.cuts[1])
  expect after.cuts[1].to.x < 3000
}

test "an arm with nothing to part on its own side is remade as any other cut is" {
  // Its line leaves the crumb at 3000, 0.
  expect slid_by(1500, slab(), [line(2000, 500, 3000, 0)]) == [line(0, 1500, 3000, 0)]
}

test "an arm stops at another cut that has come between, and doesn't jump over it" {
  (wall, arm) = (line(1000, 0, 1000, 2000), line(2000, 500, 4000, 500))
  expect slid_by(-1500, slab(), [wall, arm]) == [wall, line(1000, 500, 4000, 500)]
}

test "a later cut that didn't end on the moved one can change sides" {
  slant = line(2500, 0, 3500, 2000)
  expect slid_by(1300, slab(), [slant]) == [line(2500, 0, 3300, 1600)]
}

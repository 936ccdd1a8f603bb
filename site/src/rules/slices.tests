import ./balance { balance_point, raisin_density }
import ./model { expect_covered_as_by_rows, expect_in_one_part, expect_weighed_as_by_rows }
import ./samples { Spot, circle, holey_horseshoe, horseshoe, line, slab, sliced }
import ./shapes { Oval }

const down_the_middle = line(2000, -100, 2000, 2100)

test "a cut that stops at an earlier one parts only its own side" {
  slices = sliced(slab(), [down_the_middle, line(-100, 500, 2100, 500)])
  expect slices.cuts == [line(2000, 0, 2000, 2000), line(0, 500, 2000, 500)]
  expect slices.pieces.map(piece => (area(piece) + 50_000) / 100_000).sorted() == [10, 30, 40]
}

test "a line that misses, repeats a cut or only nicks a corner does nothing" {
  var halves = sliced(slab(), [down_the_middle])
  expect not halves.cut(line(1000, -900, 1000, -100))
  expect not halves.cut(down_the_middle)
  expect not halves.cut(line(2030, 0, 2030, 2000))
  expect not halves.cut(line(-100, 250, 250, -100))
}

// Each stroke is cut, once, within a unit or two of where it was drawn.
fn expect_clean_cut(before: Slices, stroke: Edge) {
  var after = before
  expect after.cut(stroke)
  made = after.cuts[before.cuts.size]
  expect [made.from, made.to].all(end => stroke.side(end).abs() <= 3 * stroke.length())
  for piece in after.pieces { expect_in_one_part(piece) }
}

// Drawn one way, this used to leave both arms as one piece, with nothing between them.
test "a cut along the foot of a notch leaves no piece in two parts" {
  stroke = line(0, 2000, 3000, 2000)
  expect_clean_cut(Slices(horseshoe()), each(stroke, stroke.reversed()))
}

test "a cut that touches a hole, or the bite that an earlier cut left, leaves no piece in two parts" {
  stroke = line(0, 1500, 4000, 1500)
  earlier = [line(0, 900, 4000, 900)]
  before = sliced(slab([circle(2000, 1000, 500)]), earlier[..each(0, 1)])
  expect_clean_cut(before, each(stroke, stroke.reversed()).slid(each(-1, 0, 1)))
}

const raisins = [circle(2500, 700, 330), circle(600, 2300, 280)]

fn cut_by(strokes: [(Spot, Spot)]) -> Slices {
  sliced(holey_horseshoe, strokes.map(((from, to)) => Edge(from.point(), to.point())))
}

test "every speck of crumb is in exactly one piece" (strokes: [(Spot, Spot); 5]) {
  set_time_limit(120s)
  slices = cut_by(strokes)
  for x in 37..3000 by 197 {
    for y in 53..3000 by 197 {
      expected = if holey_horseshoe.covers(Point(x, y)) { 1 } else { 0 }
      expect slices.pieces.count(piece => piece.covers(Point(x, y))) == expected
    }
  }
}

test "every piece is all in one part" (strokes: [(Spot, Spot); 5]) {
  set_time_limit(120s)
  for piece in cut_by(strokes).pieces { expect_in_one_part(piece) }
}

// A search found these, when the first piece's rim crossed itself and so was weighed wrongly.
test "a cut that grazes a hole is weighed as the model says" {
  pieces = sliced(holey_horseshoe, [line(277, -250, 4, 2750), line(513, 1750, 1516, 3000)]).pieces
  expect pieces.size == 3
  expect_weighed_as_by_rows(pieces, raisins)
  for piece in pieces { expect_in_one_part(piece) }
}

test "any piece is weighed, and covers its ground, as the model says" (strokes: [(Spot, Spot); 5]) {
  set_time_limit(120s)
  pieces = cut_by(strokes).pieces
  expect_weighed_as_by_rows(pieces, raisins)
  for piece in pieces { expect_covered_as_by_rows(piece) }
}

// A slow and plain way to find a balance point, which weighs the piece a grain at a time.
fn balance_by_grains(piece: Piece, fruit: [Oval]) -> Point {
  var weight = 0, moment_x = 0, moment_y = 0
  for x in 2..3000 by 5 {
    for y in 2..3000 by 5 {
      grain = Point(x, y)
      if not piece.covers(grain) { continue }
      is_raisin = fruit.any(raisin => grain.distance(raisin.center) < raisin.long_radius - 2)
      density = if is_raisin { raisin_density } else { 1 }
      weight += density
      moment_x += density * x
      moment_y += density * y
    }
  }

  Point(moment_x / weight, moment_y / weight)
}

test "pieces cut through holes and raisins balance where their grains do" {
  strokes = [
    line(1400, 2000, 1650, 3000),
    line(0, 800, 1000, 1200),
    line(2000, 300, 3000, 1300),
    line(0, 2000, 1500, 2900),
  ]
  slices = sliced(holey_horseshoe, strokes)
  expect slices.pieces.size == 5
  for piece in slices.pieces {
    found = balance_point(piece, raisins) else panic("the piece weighs nothing")
    expect found.distance(balance_by_grains(piece, raisins)) <= 3
  }
}

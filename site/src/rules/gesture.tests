import ./samples { line, slab, sliced }

const tee = sliced(slab(), [line(2000, 0, 2000, 2000), line(0, 500, 2000, 500)])

fn dragged(cut: Int, part: Part, x: Int, y: Int) -> List<Edge> {
  (Gesture { path: line(0, 0, x, y), grip: Grip { cut, part } }).applied_to(tee).slices.cuts
}

fn slid(slices: Slices, cut: Int, x: Int, y: Int) -> Carving {
  (Gesture { path: line(0, 0, x, y), grip: Grip { cut, part: :middle } }).applied_to(slices)
}

test "a tap cuts nothing" {
  expect (Gesture { path: line(3000, 900, 3000, 1100) }).applied_to(tee).slices.cuts == tee.cuts
  expect (Gesture { path: line(3000, 900, 3000, 1200) }).applied_to(tee).slices.cuts.size == 3
}

test "one stroke can cut several pieces" {
  cuts = (Gesture { path: line(1000, -50, 1000, 2050) }).applied_to(tee).slices.cuts
  expect cuts[2..].sorted_by(cut => cut.from.y)
    == [line(1000, 0, 1000, 500), line(1000, 500, 1000, 2000)]
}

test "sliding a cut stretches the one that ends at it" {
  expect dragged(0, :middle, 600, 0) == [line(2600, 0, 2600, 2000), line(0, 500, 2600, 500)]
}

// The grips are at y = 330 and y = 1670, so this turns the cut by 45°.
test "an end grip swings the cut about the other" {
  expect dragged(0, :end, 1340, 0)[0] == line(1670, 0, 3670, 2000)
  expect dragged(0, :start, 1340, 0)[0] == line(3670, 0, 1670, 2000)
}

test "a cut that's slid off the crumb is gone, and the one that ended at it carries on" {
  expect dragged(0, :middle, 2500, 0) == [line(0, 500, 4000, 500)]
}

test "a drag knows which cut it holds, though others go, and holds none once that one has gone" {
  expect slid(tee, 0, 600, 0).picked == 0 and slid(tee, 1, 0, 600).picked == 1
  gone = slid(tee, 0, 2500, 0)
  expect gone.slices.cuts.size == 1 and gone.picked is none

  // The second cut is left with nothing to part.
  stripes = sliced(slab(), [line(2000, 0, 2000, 2000), line(3000, 0, 3000, 2000)])
  merged = slid(stripes, 0, 990, 0)
  expect merged.slices.cuts == [line(2990, 0, 2990, 2000)] and merged.picked == 0
}

// This cut's grips are at x = 100, 300 and 500.
test "the nearest grip within reach is the one that's taken" {
  cut = line(0, 0, 600, 0)
  expect grip_near(cut, Point(190, 0), 300) == :start
    and grip_near(cut, Point(210, 0), 300) == :middle
  expect grip_near(cut, Point(500, 300), 300) == :end
    and grip_near(cut, Point(500, 301), 300) is none
}

test "the nearest cut within reach is picked, and the earlier on a tie" {
  expect cut_near(tee.cuts, Point(1900, 601), 300) == 0
  expect cut_near(tee.cuts, Point(1900, 599), 300) == 1
  expect cut_near(tee.cuts, Point(1900, 600), 300) == 0
  expect cut_near(tee.cuts, Point(700, 800), 300) == 1
    and cut_near(tee.cuts, Point(700, 801), 300) is none

  // This is in line with the second cut, but beyond its end.
  expect cut_near(tee.cuts, Point(3000, 500), 300) is none
    and cut_near([], Point(0, 0), 300) is none
}

fn guided(stroke: Edge, hints: [Edge]) -> Edge {
  (Gesture { path: stroke, reach: 100 }).guided_by(hints).path
}

// The hint is 1000 long, and (-80, 60) is exactly 100 from it.
test "a stroke only follows a hint if both ends are within reach of its endless line" {
  hint = line(0, 0, 600, 800)
  expect guided(line(-80, 60, 680, 740), [hint]) == hint
  expect guided(line(2920, 4060, -2920, -4060), [hint]) == hint
  stray = each(line(-81, 60, 600, 800), line(0, 0, 680, 739), line(0, 0, 3000, 4200))
  expect guided(stray, [hint]) == stray
}

test "a stroke only follows a hint if it runs beside more than half, wherever its ends are" {
  hint = line(0, 0, 1000, 0)
  expect guided(line(-900, 9, 501, 9), [hint]) == hint
    and guided(line(751, 9, 250, 9), [hint]) == hint
  short = each(line(-900, 9, 500, 9), line(3000, 9, 500, 9), line(1100, 9, 3000, 9))
  expect guided(short, [hint]) == short
}

test "of several hints, a stroke follows the nearest to its farther end, and the earlier on a tie" {
  (upper, lower) = (line(0, 0, 1000, 0), line(-400, 80, 1400, 80))
  expect guided(line(0, 39, 1000, 39), [lower, upper]) == upper
  expect guided(line(0, 41, 1000, 41), [upper, lower]) == lower
  expect guided(line(0, 40, 1000, 40), [upper, lower]) == upper
  expect guided(line(0, 40, 1000, 40), [lower, upper]) == lower

  // The nearer end, or the average of the two, would choose the other.
  expect guided(line(0, -10, 1000, 95), [upper, lower]) == lower

  // The nearest line doesn't count if the stroke is beside too little of its hint.
  expect guided(line(0, 80, 800, 80), [lower, upper]) == upper
}

test "a drag that holds a grip follows no hint" {
  slide = Gesture { path: line(0, 9, 1000, 9), grip: Grip { cut: 0, part: :middle }, reach: 100 }
  expect slide.guided_by([line(0, 0, 1000, 0)]) == slide
}

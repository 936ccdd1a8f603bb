import ./samples { line, slab }

const tee = Slices(slab(), [line(2000, 0, 2000, 2000), line(0, 500, 2000, 500)])

fn dragged(cut: Int, part: Part, x: Int, y: Int) -> List<Edge> {
  (Gesture { path: line(0, 0, x, y), grip: Grip { cut, part } }).applied_to(tee).cuts
}

test "a tap cuts nothing" {
  expect (Gesture { path: line(3000, 900, 3000, 1100) }).applied_to(tee).cuts == tee.cuts
  expect (Gesture { path: line(3000, 900, 3000, 1200) }).applied_to(tee).cuts.size == 3
}

test "one stroke can cut several pieces" {
  cuts = (Gesture { path: line(1000, -50, 1000, 2050) }).applied_to(tee).cuts
  expect cuts[2..].sorted_by(cut => cut.from.y)
    == [line(1000, 0, 1000, 500), line(1000, 500, 1000, 2000)]
}

test "sliding a cut stretches the one that ends at it" {
  expect dragged(0, :middle, 600, 0) == [line(2600, 0, 2600, 2000), line(0, 500, 2600, 500)]
}

// The grips are at y = 330 and y = 1670, so this turns the cut by 45°.
test "an end grip swings the cut about the other" {
  expect dragged(0, :end, 1340, 0)[0] == line(1670, 0, 3670, 2000)
  expect dragged(0, :start, 1340, 0)[0] == line(3670, 0, 1670, 2000)
}

test "a cut that's slid off the crumb is gone, and the one that ended at it carries on" {
  expect dragged(0, :middle, 2500, 0) == [line(0, 500, 4000, 500)]
}

test "the nearest grip within reach is the one that's taken" {
  expect grip_near(tee.cuts, Point(1900, 400), 300) == Grip { cut: 0, part: :start }
  expect grip_near(tee.cuts, Point(1750, 450), 300) == Grip { cut: 1, part: :end }
  expect grip_near(tee.cuts, Point(3000, 1000), 300) is none
}

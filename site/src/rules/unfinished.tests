import ./gesture { Gesture, Grip, Part }
import ./plane { Coordinate, Edge, Point }
import ./samples { Spot, circle, holey_horseshoe, line, slab, sliced }

fn expect_to_come_back(slices: Slices) {
  expected = if slices.cuts.is_empty() { none } else { some(copy slices) }
  expect Unfinished("4", slices, :unaided).remade(slices.whole) == expected
}

test "cuts come back just as they were, however they were drawn and adjusted" (
  strokes: [(Spot, Spot); 5],
  adjustments: [(u8, Part, Spot); 2],
) {
  set_time_limit(120s)
  var slices = Slices(holey_horseshoe)
  for (from, to) in strokes {
    slices =
      (Gesture { path: Edge(from.point(spread: 2), to.point(spread: 2)) }).applied_to(slices).slices
  }

  expect_to_come_back(slices)
  for (which, part, to) in adjustments {
    if slices.cuts.is_empty() { return }
    grip = Grip { cut: Int(which) % slices.cuts.size, part }
    slices = (Gesture { path: Edge(Point(1500, 1500), to.point(spread: 2)), grip }).applied_to(
      slices
    ).slices
    expect_to_come_back(slices)
  }
}

test "a cut that had to step aside from a hole comes back just as it was" {
  stroke = line(0, 1500, 4000, 1500)
  slices = sliced(slab([circle(2000, 1000, 500)]), [stroke])
  expect slices.aims()[0].line != stroke
  expect_to_come_back(slices)
}

const thirds = sliced(slab(), [line(2000, -100, 2000, 2100), line(-100, 500, 2100, 500)])
const kept = Unfinished("4", thirds, :hint)

test "nothing comes back once a cut has been lost, added, moved or put out of order" {
  [first, second] = kept.cuts else panic("there aren't two")
  another = Aim(line(3000, 0, 3000, 2000))
  cuts: List<Aim> = each(
    [],
    [first],
    [second, first],
    [first, second, second],
    [first, second, another],
    [first, second.slid(1)],
  )
  expect kept.remade(slab()) == thirds
  expect (Unfinished { ..kept, cuts }).remade(slab()) is none
}

test "nothing comes back under another link, or in a crumb that has changed where no cut passes" {
  expect (Unfinished { ..kept, link: "5" }).remade(slab()) is none
  expect kept.remade(slab([circle(3000, 1000, 300)])) is none
}

test "a cut that's far off the board is turned away, and doesn't panic" (far: Coordinate) {
  graze = line(0, 1500, 4000, 1500)
  wild = line(-1_000_000, far, 1_000_000, -far)
  cut = each(Aim(wild), Aim { line: graze, stretch: wild }, Aim { line: wild, stretch: graze })
  expect (Unfinished { ..kept, cuts: [cut] }).remade(slab([circle(2000, 1000, 500)])) is none
}

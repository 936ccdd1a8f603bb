// Strokes on the handmade crumbs, whose rough outlines and slanted cuts leave nothing exact.
import random { Rng }
import ../levels/catalog
import ../levels/examples { Handmade }
import ./gesture { Gesture, drawn }
import ./samples { anywhere, circle, line, slab, sliced, through }

pub fn after_stroke(slices: Slices, path: Edge) -> Slices {
  (Gesture { path }).applied_to(slices).slices
}

fn cut_at_random(edit rng: Rng, crumb: Handmade) -> Slices {
  strokes = List.filled_by(4, _ => Edge(anywhere(edit rng, 4000), anywhere(edit rng, 4000)))
  drawn(catalog.recipe(crumb).uncut(), strokes)
}

// Each end is up to two pixels off each way.
fn shakily(edit rng: Rng, stroke: Edge) -> Edge {
  Edge(stroke.from.plus(anywhere(edit rng, 20)), stroke.to.plus(anywhere(edit rng, 20)))
}

test "going over all or part of a cut changes nothing, however steady the hand" (
  crumb: Handmade,
  seed: Int,
) {
  set_time_limit(120s)
  var rng = random.new(seed)
  slices = cut_at_random(edit rng, crumb)
  for cut in slices.cuts {
    part = Edge(cut.part_way(rng.between(0, 9), 20), cut.part_way(rng.between(11, 20), 20))
    for stroke in [cut, cut.reversed(), part, shakily(edit rng, cut), shakily(edit rng, part)] {
      expect after_stroke(slices, stroke).cuts == slices.cuts
    }
  }
}

test "strokes through one point only cut along their own lines, and cut all that they cross" (
  crumb: Handmade,
  seed: Int,
) {
  set_time_limit(120s)
  var rng = random.new(seed), slices = Slices(catalog.recipe(crumb).uncut())
  hub = anywhere(edit rng, 1500)
  for _ in 0..4 {
    stroke = through(edit rng, hub)
    after = after_stroke(slices, stroke)
    made = after.cuts[slices.cuts.size..]
    for cut in made {
      expect [cut.from, cut.to].all(end => stroke.side(end).abs() <= 36 * stroke.length())
    }

    // Nearer to an edge than this, the stroke may only have taken off a speck.
    for point in stroke.stops(900) {
      if not slices.pieces.any(piece => piece.covers(point) and piece.clearance(point) > 250) {
        continue
      }

      expect made.any(cut => cut.squared_distance(point) <= 36 * 36)
    }

    slices = after
  }
}

// The second cut passes 10 below the hole, so the piece between the two has a thin neck.
test "a thin neck is parted by a stroke across it, but not by going over the cut beside it" {
  necked =
    drawn(slab([circle(2000, 1000, 500)]), [line(0, 900, 4000, 900), line(0, 1510, 4000, 1510)])
  expect after_stroke(necked, line(0, 1490, 4000, 1490)).cuts == necked.cuts
  expect after_stroke(necked, line(2000, 1200, 2000, 1600)).cuts[2..]
    == [line(2000, 1500, 2000, 1510)]
}

test "a stroke that goes over a cut still cuts the piece beyond, if it goes over halfway across" {
  tee = drawn(slab(), [line(2000, 0, 2000, 2000), line(0, 500, 2000, 500)])
  expect after_stroke(tee, line(0, 500, 2900, 500)).cuts == tee.cuts
  expect after_stroke(tee, line(0, 500, 3100, 500)).cuts[2..] == [line(2000, 500, 4000, 500)]
}

const down_the_middle = line(2000, -100, 2000, 2100)

test "a stroke means a cut in each piece that it mostly crosses" {
  halves = sliced(slab(), [down_the_middle])
  expect cuts_meant_by(halves, line(-100, 500, 3100, 500)).size == 2
  expect cuts_meant_by(halves, line(-100, 500, 2900, 500)) == [line(0, 500, 2000, 500)]
}

test "a short stroke is carried on to the piece's edges" {
  var halves = sliced(slab(), [down_the_middle])
  expect halves.cut(cuts_meant_by(halves, line(1900, 500, 2300, 500))[0])
  expect halves.cuts[1] == line(2000, 500, 4000, 500)
}

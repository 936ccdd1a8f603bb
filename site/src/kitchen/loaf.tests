import random
import ../levels/design { Kind }
import ../levels/examples {
  bun_name, hole_by_the_rim, large_hole, raisin, short_cuts, small_hole, stand_at, upright_cut,
}
import ../levels/homemade { bun_link }
import ../rules/gesture { Gesture, Grip, Part, drawn }
import ../rules/plane { Edge }
import ../rules/samples { anywhere, line }
import ../rules/verdict { is_win, judge_all }

fn dragged(loaf: Loaf, gesture: Gesture) -> Loaf {
  loaf.with_slices(gesture.applied_to(loaf.slices).slices)
}

// The cuts are made first, and then remade round the fillings.
pub fn made(strokes: [Edge], fillings: [Filling] = [], shape: Shape = 0) -> Loaf {
  var loaf = Loaf(shape)
  for path in strokes { loaf = dragged(loaf, Gesture { path }) }
  loaf.with_fillings(fillings)
}

test "the villagers follow the cuts and the fillings" {
  expect stand_at(Loaf(0).bearers(), [(42, 3)]) and Loaf(0).flaw() == :uncut
  expect stand_at(made([upright_cut]).bearers(), [(-1517, -73), (1590, 77)])
  bun = made([upright_cut], [raisin(-2500, -900), large_hole(2400, -500)])
  expect stand_at(bun.bearers(), [(-1638, -174), (1482, 154)]) and bun.flaw() is none
  expect stand_at(bun.with_filling_moved(0, Point(2500, 1900)).bearers(), [
    (-1428, -3), (1386, 215),
  ])
  expect bun.baked(" {bun_name} ")?.link == bun_link
}

test "a filling is removed once its middle is outside the rim, and refused just inside it" {
  loaf = made([], [raisin(0, 0), large_hole(2000, 0)])
  expect loaf.with_filling_moved(0, Point(-3700, 0)).fillings == [large_hole(2000, 0)]
  expect loaf.with_filling_moved(0, Point(-3400, 0)) fails Refusal.no_room

  // The middle of a hole has no bread, but is inside the rim.
  expect loaf.with_filling_moved(0, Point(2000, 0)) fails Refusal.no_room
  expect loaf.with_filling_moved(1, Point(10, 0)).fillings[1] == large_hole(2010, 0)
}

test "a press takes the filling that it's on, or the nearest within reach" {
  loaf = made([], [large_hole(0, 0), raisin(1240, 0)])
  expect loaf.filling_at(Point(740, 0), 600) == 0 and loaf.filling_at(Point(860, 0), 425) == 1
  expect loaf.filling_at(Point(860, 0), 170) is none
}

test "the first villager with no room is the flaw" {
  expect made([upright_cut], [large_hole(1700, 100)]).flaw() == :cramped(0)
  expect made([upright_cut], [raisin(-1500, 0)]).flaw() == :cramped(1)
  expect made([upright_cut], [raisin(-1500, 0), large_hole(1700, 100)]).flaw() == :cramped(0)
  expect made([line(3200, -3400, 3200, 3400)]).flaw() == :cramped(0)
  expect made([upright_cut], [small_hole(0, 1000)]).flaw() is none
}

test "a cut that's too short to draw can't be traced" {
  loaf = made(short_cuts, [hole_by_the_rim])
  expect loaf.slices.cuts[1].length() < 250
  expect loaf.flaw() == :untraceable and loaf.baked("") is none
}

test "a cut that stopped at another runs on to it again when a hole has come and gone" {
  loaf = made([upright_cut, line(100, 0, 4200, 0)])
  holed = loaf.with_fillings([large_hole(0, 0)])
  expect holed.slices.cuts[1].from.distance(Point(750, 0)) <= 5
  expect holed.without_filling(0).slices.cuts == loaf.slices.cuts
}

pub fn random_change(edit rng: random.Rng, loaf: Loaf) -> Loaf {
  (fillings, cuts) = (loaf.fillings, loaf.slices.cuts)
  shift = anywhere(edit rng, 600)
  match rng.below(4) {
    0 => loaf.with_fillings(
      fillings + [Filling { kind: Kind.all[rng.below(3)], center: anywhere(edit rng, 2800) }]
    )
    1 if fillings.size > 0 => loaf.with_filling_moved(rng.below(fillings.size), shift)
    2 if cuts.size > 0 => {
      grip = Grip { cut: rng.below(cuts.size), part: Part.all[rng.below(3)] }
      dragged(loaf, Gesture { path: Edge(Point(0, 0), shift), grip })
    }
    else =>
      dragged(loaf, Gesture { path: Edge(anywhere(edit rng, 1200), anywhere(edit rng, 9000)) })
  }
}

// This asks for a level directly from the loaf's own pieces, with no link in between.
fn is_fair(loaf: Loaf) -> Bool {
  redrawn = drawn(loaf.slices.whole, loaf.slices.cuts)
  bearers = loaf.bearers()
  loaf.plain_flaw() is none
    and is_win(judge_all(redrawn.pieces, raisins_of(loaf.fillings), bearers), bearers.size)
}

test "however a loaf was come by, it bakes just if it's fair, and its link opens those pieces" (
  shape: Shape,
  seed: Int,
) {
  set_time_limit(120s)
  var rng = random.new(seed), loaf = Loaf(shape)
  for _ in 0..8 {
    loaf = random_change(edit rng, loaf) catch _ { continue }
    crumb = loaf.baked("Bun")
    expect (crumb is not none) == is_fair(loaf)
    level = crumb?.recipe.bake() else continue
    expect level.solution.pieces == loaf.slices.pieces and level.bearers == loaf.bearers()
  }
}

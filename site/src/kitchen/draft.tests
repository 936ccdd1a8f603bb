import random
import ../levels/design { Kind }
import ../levels/examples {
  bun_name, hole_by_the_rim, large_hole, raisin, short_cuts, small_hole, stand_at, upright_cut,
}
import ../levels/homemade { bun_link }
import ../rules/gesture { Gesture, Grip, Part, drawn }
import ../rules/plane { Edge }
import ../rules/samples { anywhere, line }
import ../rules/verdict { is_win, judge_all }

fn dragged(draft: Draft, gesture: Gesture) -> Draft {
  draft.with_slices(gesture.applied_to(draft.slices).slices)
}

// The cuts are made first, and then remade round the fillings.
pub fn made(strokes: [Edge], fillings: [Filling] = [], shape: Shape = 0) -> Draft {
  var draft = Draft(shape)
  for path in strokes { draft = dragged(draft, Gesture { path }) }
  draft.with_fillings(fillings)
}

test "the villagers follow the cuts and the fillings" {
  expect stand_at(Draft(0).bearers(), [(42, 3)]) and Draft(0).flaw() == :uncut
  expect stand_at(made([upright_cut]).bearers(), [(-1517, -73), (1590, 77)])
  bun = made([upright_cut], [raisin(-2500, -900), large_hole(2400, -500)])
  expect stand_at(bun.bearers(), [(-1638, -174), (1482, 154)]) and bun.flaw() is none
  expect stand_at(bun.with_filling_moved(0, Point(2500, 1900)).bearers(), [
    (-1428, -3), (1386, 215),
  ])
  expect bun.baked(" {bun_name} ")?.link == bun_link
}

test "a filling is removed once its middle is outside the rim, and refused just inside it" {
  draft = made([], [raisin(0, 0), large_hole(2000, 0)])
  expect draft.with_filling_moved(0, Point(-3700, 0)).fillings == [large_hole(2000, 0)]
  expect draft.with_filling_moved(0, Point(-3400, 0)) fails Refusal.no_room

  // The middle of a hole has no bread, but is inside the rim.
  expect draft.with_filling_moved(0, Point(2000, 0)) fails Refusal.no_room
  expect draft.with_filling_moved(1, Point(10, 0)).fillings[1] == large_hole(2010, 0)
}

test "a press takes the filling that it's on, or the nearest within reach" {
  draft = made([], [large_hole(0, 0), raisin(1240, 0)])
  expect draft.filling_at(Point(740, 0), 600) == 0 and draft.filling_at(Point(860, 0), 425) == 1
  expect draft.filling_at(Point(860, 0), 170) is none
}

test "the first villager with no room is the flaw" {
  expect made([upright_cut], [large_hole(1700, 100)]).flaw() == :cramped(0)
  expect made([upright_cut], [raisin(-1500, 0)]).flaw() == :cramped(1)
  expect made([upright_cut], [raisin(-1500, 0), large_hole(1700, 100)]).flaw() == :cramped(0)
  expect made([line(3200, -3400, 3200, 3400)]).flaw() == :cramped(0)
  expect made([upright_cut], [small_hole(0, 1000)]).flaw() is none
}

test "a cut that's too short to draw can't be traced" {
  draft = made(short_cuts, [hole_by_the_rim])
  expect draft.slices.cuts[1].length() < 250
  expect draft.flaw() == :untraceable and draft.baked("") is none
}

test "a cut that stopped at another runs on to it again when a hole has come and gone" {
  draft = made([upright_cut, line(100, 0, 4200, 0)])
  holed = draft.with_fillings([large_hole(0, 0)])
  expect holed.slices.cuts[1].from.distance(Point(750, 0)) <= 5
  expect holed.without_filling(0).slices.cuts == draft.slices.cuts
}

pub fn random_change(edit rng: random.Rng, draft: Draft) -> Draft {
  (fillings, cuts) = (draft.fillings, draft.slices.cuts)
  shift = anywhere(edit rng, 600)
  match rng.below(4) {
    0 => draft.with_fillings(
      fillings + [Filling { kind: Kind.all[rng.below(3)], center: anywhere(edit rng, 2800) }]
    )
    1 if fillings.size > 0 => draft.with_filling_moved(rng.below(fillings.size), shift)
    2 if cuts.size > 0 => {
      grip = Grip { cut: rng.below(cuts.size), part: Part.all[rng.below(3)] }
      dragged(draft, Gesture { path: Edge(Point(0, 0), shift), grip })
    }
    else =>
      dragged(draft, Gesture { path: Edge(anywhere(edit rng, 1200), anywhere(edit rng, 9000)) })
  }
}

// This asks for a level directly from the draft's own pieces, with no link in between.
fn is_fair(draft: Draft) -> Bool {
  redrawn = drawn(draft.slices.whole, draft.slices.cuts)
  bearers = draft.bearers()
  draft.plain_flaw() is none
    and is_win(judge_all(redrawn.pieces, raisins_of(draft.fillings), bearers), bearers.size)
}

test "however a draft was come by, it bakes just if it's fair, and its link opens those pieces" (
  shape: Shape,
  seed: Int,
) {
  set_time_limit(120s)
  var rng = random.new(seed), draft = Draft(shape)
  for _ in 0..8 {
    draft = random_change(edit rng, draft) catch _ { continue }
    crumb = draft.baked("Bun")
    expect (crumb is not none) == is_fair(draft)
    level = crumb?.recipe.bake() else continue
    expect level.solution.pieces == draft.slices.pieces and level.bearers == draft.bearers()
  }
}

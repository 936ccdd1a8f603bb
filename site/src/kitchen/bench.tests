import random
import ../levels/examples { raisin, six_strokes, twelve_raisins, upright_cut }
import ../rules/gesture { Gesture, Grip }
import ../rules/plane { Edge }
import ../rules/samples { anywhere, line }

fn stroke(path: Edge) -> Change { :knife(:drag(Gesture { path })) }

fn after(changes: [Change]) -> Bench {
  var bench = Bench()
  for change in changes { bench.make(change) }
  bench
}

test "a stroke that would make over seven pieces makes none of its cuts" {
  var bench = after(six_strokes[..5].map(path => stroke(path)))
  before = copy bench.draft
  bench.make(stroke(line(700, 0, 4200, 0)))
  expect bench.refusal == :too_many_pieces and bench.draft == before
  bench.make(:knife(:add_cut))
  expect bench.refusal is none and bench.draft.slices.pieces.size == 7
  bench.make(:knife(:add_cut))
  expect bench.refusal == :too_many_pieces and bench.draft.slices.pieces.size == 7
}

test "a thirteenth filling is refused as that, whether or not there's room for it" {
  var bench = after(twelve_raisins.map(filling => Change.add(filling)))
  bench.make(
    each(Change.add(raisin(-800, -500)), :add(raisin(9000, 0)), :add_anywhere(:large_hole))
  )
  expect bench.refusal == :too_many_fillings and bench.draft.fillings == twelve_raisins
}

test "Clear keeps the fillings, and so does choosing the shape that's already chosen" {
  var bench = after([:add(raisin(3000, 0)), stroke(upright_cut), :choose_shape(0)])
  expect bench.draft.slices.cuts.size == 1
  bench.make(:knife(:clear))
  expect bench.draft.slices.cuts.is_empty() and bench.draft.fillings == [raisin(3000, 0)]
}

test "an arrow key stops a cut or a filling at the edge" {
  var bench = after([:add(raisin(0, 0)), stroke(upright_cut)])
  for _ in 0..30 {
    bench.make(:knife(:nudge(Grip { cut: 0, part: :middle }, Point(-200, 0))))
    bench.make(:nudge_filling(0, Point(200, 0)))
  }

  expect bench.draft.fillings == [raisin(3000, 0)] and bench.draft.slices.cuts[0].from.x < -3000
  expect bench.refusal == :no_room
}

type Step =
  | shape
  | cut
  | slide
  | pick
  | unmake
  | halve
  | clear
  | add
  | move
  | remove
  | undo
  | redo
  | press_arrow
  | repeat_arrow

type Steps = List<Step> where it.size <= 16

fn change_for(step: Step, draft: Draft, edit rng: random.Rng) -> Change? {
  (point, shift) = (anywhere(edit rng, 2600), anywhere(edit rng, 2000))
  (has_cut, has_filling) = (draft.slices.cuts.size > 0, draft.fillings.size > 0)
  grip = Grip { cut: 0, part: :middle }
  match step {
    :shape => Change.choose_shape(rng.below(2))
    :cut => stroke(Edge(point, shift))
    :slide if has_cut => Change.knife(:drag(Gesture { path: Edge(point, shift), grip }))
    :pick if has_cut => Change.knife(:pick(0))
    :unmake if has_cut => Change.knife(:remove(0))
    :halve => Change.knife(:add_cut)
    :clear => Change.knife(:clear)
    :add => Change.add(Filling { kind: Kind.all[rng.below(3)], center: point })
    :move if has_filling => Change.move_filling(0, shift)
    :remove if has_filling => Change.remove_filling(0)
    :press_arrow | :repeat_arrow if has_filling => Change.nudge_filling(0, Point(200, 0))
    :press_arrow | :repeat_arrow if has_cut => Change.knife(:nudge(grip, Point(40, 40)))
    else => none
  }
}

// The model keeps every state of the draft.
test "each change is one step to undo, and one that's refused is none" (steps: Steps, seed: Int) {
  set_time_limit(120s)
  var bench = Bench(), rng = random.new(seed), at = 0, is_holding = false
  var states: List<Draft> = [bench.draft]
  for step in steps {
    if step == :undo {
      bench.make(:knife(:undo))
      (at, is_holding) = (max(at - 1, 0), false)
    } else if step == :redo {
      bench.make(:knife(:redo))
      (at, is_holding) = (min(at + 1, states.size - 1), false)
    } else {
      change = change_for(step, bench.draft, edit rng) else continue
      if step == :slide { bench.make(:knife(:pick(0))) }
      if step == :press_arrow { bench.end_held_step() }
      if step != :repeat_arrow { is_holding = false }
      bench.make(change)
      if bench.draft != states[at] {
        expect bench.refusal is none
        if not is_holding { at += 1 }
        states.truncate(at)
        states.push(bench.draft)
        is_holding = step is :press_arrow | :repeat_arrow
      }
    }

    expect bench.draft == states[at] and (bench.picked else -1) < bench.draft.slices.cuts.size
    expect bench.can_undo() == (at > 0) and bench.can_redo() == (at < states.size - 1)
  }
}

// The draft that's being worked on, with the steps that led to it.
import ../levels/design { Filling, Kind, Shape, most_fillings }
import ../rules/gesture { Carving }
import ../rules/moves { Move }
import ../rules/plane { Point }
import ../rules/undo_steps { UndoSteps }
import ./aids { halved, placed }
import ./draft { Draft, Refusal }

// A filling is given by its position in the draft's list. A nudge is an arrow key's.
pub type Change =
  | knife(Move)
  | choose_shape(Shape)
  | add(Filling)
  | add_anywhere(Kind)
  | move_filling(filling: Int, shift: Point)
  | nudge_filling(filling: Int, shift: Point)
  | remove_filling(filling: Int)

// How things would stand after a change. `picked` is the cut that shows its grips.
pub data Preview { draft: Draft, picked: Int? = none, refusal: Refusal? = none }

pub type Bench {
  pub readonly draft: Draft,
  pub readonly picked: Int? = none,
  // Why the latest change wasn't made, if it wasn't.
  pub readonly refusal: Refusal? = none,
  steps: UndoSteps<Draft>,
}

pub fn Bench.new() -> Bench { Bench { draft: Draft(0), steps: UndoSteps<Draft>.new() } }

pub fn Bench.can_undo(self) -> Bool { @steps.can_undo() }
pub fn Bench.can_redo(self) -> Bool { @steps.can_redo() }

// `change` is one that hasn't been made yet, such as a drag that's still going on.
pub fn Bench.preview(self, change: Change?) -> Preview {
  pending = change else return Preview { draft: @draft, picked: @picked, refusal: @refusal }
  @tried(pending) catch refusal { Preview { draft: @draft, picked: @picked, refusal } }
}

fn Bench.tried(self, change: Change) -> Preview {
  draft = match change {
    :knife(move) => {
      Carving { slices, picked } = move.applied_to(@draft.slices, @picked, () => {
        halved(@draft.slices) else panic("no line through the largest piece parts it")
      })

      return Preview { draft: @draft.with_slices(slices), picked }
    }
    :choose_shape(shape) => if shape == @draft.shape { @draft } else { Draft(shape) }
    :add(filling) => @draft.with_fillings(@draft.fillings + [filling])
    :add_anywhere(kind) => {
      if @draft.fillings.size == most_fillings { fail Refusal.too_many_fillings }
      filling = placed(kind, @draft) else fail Refusal.no_room
      @draft.with_fillings(@draft.fillings + [filling])
    }
    :move_filling(at, shift) | :nudge_filling(at, shift) => @draft.with_filling_moved(at, shift)
    :remove_filling(at) => @draft.without_filling(at)
  }

  Preview { draft }
}

pub fn Bench.make(edit self, change: Change) {
  // What's shown during a drag is what letting go makes.
  claim if change is not :knife(:undo | :redo) and (old self).preview(change) returns shown {
    @draft.fillings == shown.draft.fillings and @draft.slices.cuts == shown.draft.slices.cuts
  }

  // A change that's refused changes nothing, and is no step to undo.
  claim if @refusal is not none {
    identical(@draft, old @draft) and identical(@steps.history, old @steps.history)
  }

  claim if change is :knife(:clear) {
    @draft.slices.cuts.is_empty()
      and @draft.fillings == old @draft.fillings
      and @draft.shape == old @draft.shape
  }

  Preview { draft, picked, refusal } = @preview(change)
  (@picked, @refusal) = (picked, refusal)
  is_nudge = change is :knife(:nudge(_, _)) | :nudge_filling(_, _)
  if not looks_the_same(draft, @draft) { @steps.record(replace(edit @draft, draft), is_nudge) }
  if not is_nudge { @steps.end_held_step() }
  if change is :knife(:undo) { @steps.undo(edit @draft) }
  if change is :knife(:redo) { @steps.redo(edit @draft) }
}

fn looks_the_same(one: Draft, other: Draft) -> Bool {
  one.shape == other.shape
    and one.fillings == other.fillings
    and one.slices.cuts == other.slices.cuts
}

pub fn Bench.end_held_step(edit self) { @steps.end_held_step() }

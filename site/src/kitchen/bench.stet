// The loaf that's being worked on, with the steps that led to it.
import ../levels/design { Filling, Kind, Shape, most_fillings }
import ../rules/gesture { Carving }
import ../rules/moves { Move }
import ../rules/plane { Point }
import ../rules/undo_steps { UndoSteps }
import ./aids { halved, placed }
import ./loaf { Loaf, Refusal }

// A filling is given by its position in the loaf's list. A nudge is an arrow key's.
pub type Change =
  | knife(Move)
  | choose_shape(Shape)
  | add(Filling)
  | add_anywhere(Kind)
  | move_filling(filling: Int, shift: Point)
  | nudge_filling(filling: Int, shift: Point)
  | remove_filling(filling: Int)

// How things stand after a change. `picked` is the cut that shows its grips.
pub data Outcome { loaf: Loaf, picked: Int? = none, refusal: Refusal? = none }

pub type Bench {
  pub readonly loaf: Loaf,
  pub readonly picked: Int? = none,
  // Why the latest change wasn't made, if it wasn't.
  pub readonly refusal: Refusal? = none,
  steps: UndoSteps<Loaf>,
}

pub fn Bench.new() -> Bench { Bench { loaf: Loaf(0), steps: UndoSteps<Loaf>.new() } }

pub fn Bench.can_undo(self) -> Bool { @steps.can_undo() }
pub fn Bench.can_redo(self) -> Bool { @steps.can_redo() }

// `change` is one that hasn't been made yet, such as a drag that's still going on.
pub fn Bench.outlook(self, change: Change?) -> Outcome {
  pending = change else return Outcome { loaf: @loaf, picked: @picked, refusal: @refusal }
  @tried(pending) catch refusal { Outcome { loaf: @loaf, picked: @picked, refusal } }
}

fn Bench.tried(self, change: Change) -> Outcome {
  loaf = match change {
    :knife(move) => {
      Carving { slices, picked } = move.applied_to(@loaf.slices, @picked, () => {
        halved(@loaf.slices) else panic("no line through the largest piece parts it")
      })

      return Outcome { loaf: @loaf.with_slices(slices), picked }
    }
    :choose_shape(shape) => if shape == @loaf.shape { @loaf } else { Loaf(shape) }
    :add(filling) => @loaf.with_fillings(@loaf.fillings + [filling])
    :add_anywhere(kind) => {
      if @loaf.fillings.size == most_fillings { fail Refusal.too_many_fillings }
      filling = placed(kind, @loaf) else fail Refusal.no_room
      @loaf.with_fillings(@loaf.fillings + [filling])
    }
    :move_filling(at, shift) | :nudge_filling(at, shift) => @loaf.with_filling_moved(at, shift)
    :remove_filling(at) => @loaf.without_filling(at)
  }

  Outcome { loaf }
}

pub fn Bench.make(edit self, change: Change) {
  // What's shown during a drag is what letting go makes.
  claim if change is not :knife(:undo | :redo) and (old self).outlook(change) returns shown {
    @loaf.fillings == shown.loaf.fillings and @loaf.slices.cuts == shown.loaf.slices.cuts
  }

  // A change that's refused changes nothing, and is no step to undo.
  claim if @refusal is not none {
    identical(@loaf, old @loaf) and identical(@steps.history, old @steps.history)
  }

  claim if change is :knife(:clear) {
    @loaf.slices.cuts.is_empty()
      and @loaf.fillings == old @loaf.fillings
      and @loaf.shape == old @loaf.shape
  }

  Outcome { loaf, picked, refusal } = @outlook(change)
  (@picked, @refusal) = (picked, refusal)
  is_nudge = change is :knife(:nudge(_, _)) | :nudge_filling(_, _)
  if not looks_the_same(loaf, @loaf) { @steps.record(replace(edit @loaf, loaf), is_nudge) }
  if not is_nudge { @steps.end_held_step() }
  if change is :knife(:undo) { @steps.undo(edit @loaf) }
  if change is :knife(:redo) { @steps.redo(edit @loaf) }
}

fn looks_the_same(one: Loaf, other: Loaf) -> Bool {
  one.shape == other.shape
    and one.fillings == other.fillings
    and one.slices.cuts == other.slices.cuts
}

pub fn Bench.end_held_step(edit self) { @steps.end_held_step() }

// The loaf that's being worked on, with the steps that led to it.
import extra/undo { History }
import ../levels/design { Filling, Kind, Shape, most_fillings }
import ../rules/gesture { Dragged, Gesture, Grip, grip_near }
import ../rules/plane { Edge, Point }
import ./aids { halved, placed }
import ./loaf { Loaf, Refusal }

// A filling is given by its position in the loaf's list. A nudge is an arrow key's.
pub type Change =
  | choose_shape(Shape)
  | drag(Gesture)
  | pick(cut: Int?)
  | nudge_cut(grip: Grip, shift: Point)
  | remove_cut(cut: Int)
  | halve
  | clear
  | add(Filling)
  | add_anywhere(Kind)
  | move_filling(filling: Int, shift: Point)
  | nudge_filling(filling: Int, shift: Point)
  | remove_filling(filling: Int)

// How things stand after a change. `picked` is the cut that shows its grips.
pub data Outcome { loaf: Loaf, picked: Int? = none, refusal: Refusal? = none }

pub type Bench {
  pub readonly loaf: Loaf,
  pub readonly picked: Int? = none,
  // Why the latest change wasn't made, if it wasn't.
  pub readonly refusal: Refusal? = none,
  history: History<Loaf>,
  // Whether the latest step in the history was made by the arrow key that's being held.
  has_held_step: Bool = false,
}

// Undo goes back as far as it does in play. A step can hold a quarter of a megabyte.
pub fn Bench.new() -> Bench {
  Bench { loaf: Loaf(0), history: History<Loaf>.new(max_steps: 100) }
}

pub fn Bench.can_undo(self) -> Bool { @history.can_undo() }
pub fn Bench.can_redo(self) -> Bool { @history.can_redo() }

// What a press at this point takes hold of. Only the picked cut has grips.
pub fn Bench.grip_at(self, point: Point, reach: Int) -> Grip? {
  cut = try @picked
  Grip { cut, part: try grip_near(@loaf.slices.cuts[cut], point, reach) }
}

// `change` is one that hasn't been made yet, such as a drag that's still going on.
pub fn Bench.outlook(self, change: Change?) -> Outcome {
  pending = change else return Outcome { loaf: @loaf, picked: @picked, refusal: @refusal }
  @tried(pending) catch refusal { Outcome { loaf: @loaf, picked: @picked, refusal } }
}

fn Bench.tried(self, change: Change) -> Outcome {
  loaf = match change {
    :choose_shape(shape) => if shape == @loaf.shape { @loaf } else { Loaf(shape) }
    :drag(gesture) => {
      Dragged { slices, held } = gesture.applied_to(@loaf.slices)
      return Outcome { loaf: @loaf.with_slices(slices), picked: held }
    }
    :pick(cut) => return Outcome { loaf: @loaf, picked: cut }
    :nudge_cut(grip, shift) => {
      after = (Gesture { path: Edge(Point(0, 0), shift), grip }).applied_to(@loaf.slices).slices

      // An arrow key stops at the edge, and never removes a cut.
      is_whole = after.cuts.size == @loaf.slices.cuts.size
      return Outcome {
        loaf: if is_whole { @loaf.with_slices(after) } else { @loaf },
        picked: @picked,
      }
    }
    :remove_cut(cut) => @loaf.with_slices(@loaf.slices.without(cut))
    :halve => {
      after = halved(@loaf.slices) else panic("no line through the largest piece parts it")
      return Outcome { loaf: @loaf.with_slices(after), picked: @picked }
    }
    :clear => @loaf.with_slices(@loaf.slices.before(0))
    :add(filling) => @loaf.with_fillings(@loaf.fillings + [filling])
    :add_anywhere(kind) => {
      if @loaf.fillings.size == most_fillings { fail Refusal.too_many_fillings }
      filling = placed(kind, @loaf) else fail Refusal.no_room
      @loaf.with_fillings(@loaf.fillings + [filling])
    }
    :move_filling(at, shift) | :nudge_filling(at, shift) => @loaf.with_filling_moved(at, shift)
    :remove_filling(at) => @loaf.without_filling(at)
  }

  Outcome { loaf }
}

pub fn Bench.make(edit self, change: Change) {
  // What's shown during a drag is what letting go makes.
  claim if (old self).outlook(change) returns shown {
    @loaf.fillings == shown.loaf.fillings and @loaf.slices.cuts == shown.loaf.slices.cuts
  }

  // A change that's refused changes nothing, and is no step to undo.
  claim if @refusal is not none {
    identical(@loaf, old @loaf) and identical(@history, old @history)
  }

  claim if change is :clear {
    @loaf.slices.cuts.is_empty()
      and @loaf.fillings == old @loaf.fillings
      and @loaf.shape == old @loaf.shape
  }

  Outcome { loaf, picked, refusal } = @outlook(change)
  (@picked, @refusal) = (picked, refusal)
  is_nudge = change is :nudge_cut(_, _) | :nudge_filling(_, _)
  if not is_nudge { @has_held_step = false }
  if looks_the_same(loaf, @loaf) { return }

  // While a key is held, its repeats all count as one step.
  before = replace(edit @loaf, loaf)
  if not @has_held_step { @history.record(before) }
  @has_held_step = is_nudge
}

fn looks_the_same(one: Loaf, other: Loaf) -> Bool {
  one.shape == other.shape
    and one.fillings == other.fillings
    and one.slices.cuts == other.slices.cuts
}

// The next nudge is another key's, so it won't be added to the latest step.
pub fn Bench.end_held_step(edit self) { @has_held_step = false }

pub fn Bench.undo(edit self) {
  @make(:pick(none))
  @history.undo(edit @loaf)
}

pub fn Bench.redo(edit self) {
  @make(:pick(none))
  @history.redo(edit @loaf)
}

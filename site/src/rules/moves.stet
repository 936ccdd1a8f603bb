// What the knife does, in play and in the kitchen alike.
import ./gesture { Carving, Gesture, Grip, grip_near, grip_point }
import ./moving { without_cut }
import ./plane { Edge, Point }
import ./slices { Slices }

// A move says what to do, and never brings pieces of its own, which could be another crumb's. A
// nudge is an arrow key's, and `add_cut` is for someone who can't drag.
pub type Move =
  | drag(Gesture)
  | pick(cut: Int?)
  | nudge(grip: Grip, shift: Point)
  | remove(cut: Int)
  | add_cut
  | clear
  | undo
  | redo

// What a press at this point takes hold of. Only the picked cut has grips.
pub fn grip_at(cuts: [Edge], picked: Int?, point: Point, reach: Int) -> Grip? {
  claim if result is some(grip) {
    grip.cut == picked and grip_point(cuts[grip.cut], grip.part).distance(point) <= reach
  }

  cut = try picked
  Grip { cut, part: try grip_near(cuts[cut], point, reach) }
}

// Play and the kitchen each choose for themselves where an added cut goes. They also keep the steps
// that Undo and Redo go through, so here those two only let go of the picked cut.
pub fn Move.applied_to(
  self,
  slices: Slices,
  picked: Int?,
  with_added_cut: fn() -> Slices,
) -> Carving {
  match self {
    // A grip comes loose if its cut stops being picked partway through a drag.
    :drag(gesture) if gesture.grip is some(grip) and grip.cut != picked => Carving {
      slices,
      picked,
    }
    :drag(gesture) => gesture.applied_to(slices)
    :pick(cut) => {
      if cut is some(at) and not 0 <= at < slices.cuts.size { panic("there's no such cut") }
      Carving { slices, picked: cut }
    }
    :nudge(grip, shift) => Carving { slices: nudged(slices, grip, shift), picked }
    :remove(cut) => Carving { slices: without_cut(slices, cut) }
    :add_cut => Carving { slices: with_added_cut(), picked }
    :clear => Carving { slices: Slices(slices.whole) }
    :undo | :redo => Carving { slices }
  }
}

// An arrow key moves a grip as a drag would, but stops at the edge, and never removes a cut.
fn nudged(slices: Slices, grip: Grip, shift: Point) -> Slices {
  claim result.cuts.size == slices.cuts.size

  after = (Gesture { path: Edge(Point(0, 0), shift), grip }).applied_to(slices).slices
  if after.cuts.size == slices.cuts.size { after } else { copy slices }
}

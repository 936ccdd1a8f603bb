// Why hints that won when the level was made also win when they're dragged along in an attempt.
part of attempt

// The stroke follows this hint, or else it's exactly on this hint and follows no other.
spec fn Attempt.is_for_hint(self, stroke: Edge, at: Int, reach: Int) -> Bool {
  follows(stroke, @hints(), at, reach)
    or (stroke == @level.solution.cuts[at]
      and every other in 0..@hints_shown { not follows(stroke, @hints(), other, reach) })
}

// On any uncut crumb, dragging along the hints in order, each from end to end, wins, so long as
// none of them follows a different hint that's on show.
pub proof fn tracing_wins(uncut: Attempt, reach: Int) {
  require uncut.slices.cuts.is_empty()
  require every i, hint in uncut.level.solution.cuts {
    every other in 0..uncut.hints_shown {
      other == i or not follows(hint, uncut.hints(), other, reach)
    }
  }

  claim if traced(uncut, uncut.level.solution.cuts, reach) returns after {
    is_solved(after.slices.pieces, uncut.level.raisins, uncut.level.bearers)
  }

  prove every i, hint in uncut.level.solution.cuts { uncut.is_for_hint(hint, i, reach) }
}

// On any uncut crumb with its hints on show, following them in order, with one stroke apiece, wins.
pub proof fn following_wins(uncut: Attempt, strokes: [Edge], reach: Int) {
  require uncut.slices.cuts.is_empty() and not uncut.has_more_hints()
  require strokes.size == uncut.level.solution.cuts.size
  require every i, stroke in strokes { follows(stroke, uncut.level.solution.cuts, i, reach) }
  claim if traced(uncut, strokes, reach) returns after {
    is_solved(after.slices.pieces, uncut.level.raisins, uncut.level.bearers)
  }

  prove identical(uncut.hints(), uncut.level.solution.cuts[..])
  prove every i, stroke in strokes { uncut.is_for_hint(stroke, i, reach) }
}

// Whoever wrote a homemade crumb's link, it has strokes that follow its hints, and so win. They're
// the hints themselves, for a pointer of any reach.
pub proof fn homemade_hints_can_be_followed(attempt: Attempt, reach: Int) {
  require attempt.crumb is :homemade(_)
  claim every at, hint in attempt.level.solution.cuts {
    follows(hint, attempt.level.solution.cuts, at, reach)
  }

  hints = attempt.level.solution.cuts
  prove are_distinct(hints)
  prove every at, hint in hints { follows(hint, hints, at, reach) } by {
    following_exactly(hint, hints, at, reach)
  }
}

// The attempt after a player has pressed at the start of each path, and let go at its end.
fn traced(uncut: Attempt, paths: [Edge], reach: Int) -> Attempt {
  spec known = uncut.level.solution.cuts
  require uncut.slices.cuts.is_empty()
  proved require paths.size <= known.size
  proved require every i, path in paths { uncut.is_for_hint(path, i, reach) }
  claim result.picked is none and identical(result.level, uncut.level)
  claim result.hints_shown == uncut.hints_shown
  claim if drawn(uncut.slices.whole, known[..paths.size]) returns slices {
    identical(result.slices, slices)
  }

  path = paths.last() else return copy uncut
  var attempt = traced(uncut, paths[..paths.size - 1], reach)
  grip = grip_at(attempt.slices.cuts, attempt.picked, path.from, reach)
  gesture = Gesture { path, grip, reach }

  // The last stroke is made as its hint, in the crumb that the earlier hints left.
  spec at = paths.size - 1
  prove uncut.is_for_hint(path, at, reach)
  prove if gesture.guided_by(attempt.hints()) returns guided {
    guided == Gesture { path: known[at], reach }
  }

  prove if drawn(uncut.slices.whole, known[..paths.size]) returns _
      and drawn(uncut.slices.whole, known[..at]) returns before {
    identical(before, attempt.slices)
  }

  attempt.make(:drag(gesture))
  attempt
}

// Whatever else is in the bin, a crumb comes back with all of the cuts that it was left with, in
// their order and worth the same stars, or else with none.
pub proof fn cuts_come_back_or_none_do(left: Attempt, earlier: BreadBin) {
  claim if Attempt.resumed(left.crumb, kept_in(earlier, left)) returns back {
    back.slices.cuts.is_empty() or (back.slices.cuts == left.slices.cuts and back.help == left.help)
  }
}

// Keeping one crumb's cuts gives none to any other: it only has cuts that were already its own.
pub proof fn cuts_stay_in_their_crumb(left: Attempt, earlier: BreadBin, other: Crumb) {
  require other.link() != left.crumb.link()
  claim if Attempt.resumed(other, kept_in(earlier, left)) returns back {
    back.slices.cuts.is_empty()
      or any kept in earlier.crumbs { kept.link == other.link() and kept == back.unfinished() }
  }
}

fn kept_in(take bin: BreadBin, left: Attempt) -> BreadBin {
  var after = bin
  after.keep(left.unfinished())
  after
}

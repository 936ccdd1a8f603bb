// Why hints that won when the level was made also win when they're dragged along in an attempt.
part of attempt

// On any uncut crumb, dragging along the hints in order, each from end to end, wins.
pub proof fn tracing_wins(uncut: Attempt, reach: Int) {
  require uncut.slices.cuts.is_empty()
  claim if traced(uncut, uncut.level.solution.cuts, reach) returns after {
    is_solved(after.slices.pieces, uncut.level.raisins, uncut.level.bearers)
  }
}

// On any uncut crumb with its hints on show, following them in order, with one stroke apiece, wins.
pub proof fn following_wins(uncut: Attempt, strokes: [Edge], reach: Int) {
  require uncut.slices.cuts.is_empty() and not uncut.has_more_hints()
  require strokes.size == uncut.level.solution.cuts.size
  require every i, stroke in strokes { follows(stroke, uncut.level.solution.cuts, i, reach) }
  claim if traced(uncut, strokes, reach) returns after {
    is_solved(after.slices.pieces, uncut.level.raisins, uncut.level.bearers)
  }
}

// The attempt after a player has pressed at the start of each path, and let go at its end.
fn traced(uncut: Attempt, paths: [Edge], reach: Int) -> Attempt {
  require uncut.slices.cuts.is_empty()
  claim result.picked is none and identical(result.level, uncut.level)
  claim if drawn(uncut.slices.whole, paths) returns slices { identical(result.slices, slices) }

  path = paths.last() else return copy uncut
  var attempt = traced(uncut, paths[..paths.size - 1], reach)
  attempt.make(:drag(Gesture { path, grip: attempt.grip_at(path.from, reach) }))
  attempt
}

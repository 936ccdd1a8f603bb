// What one cut did to the piece that it was made in.
import ./knife { Aim, chords }
import ./piece { Piece, corner_spacing }
import ./plane { Edge }

// These are as seen by someone who walks along the cut, so moving the cut doesn't swap them.
pub type Side = left | right

pub data Parting { cut: Edge, piece: Piece, left: Piece, right: Piece }

pub fn Parting.half(self, side: Side) -> read Piece {
  if side == :left { @left } else { @right }
}

// The side from which a later cut ends on this one, or at a hole that this one opened. That's where
// its line has an end in one half that it didn't have in the piece.
pub fn Parting.side_met_by(self, later: Aim) -> Side? {
  (side, chord) = try Side.all
    .flat_map(side => chords(@half(side), later.line).map(chord => (side, chord)))
    .max_by(((_, chord)) => chord.overlap(later))
  old_ends = chords(@piece, later.line).flat_map(whole => [whole.ends.from, whole.ends.to])

  // Where several cuts meet, one can stop at the bent end of another, just short of this one.
  for (end, own_end) in [(chord.ends.from, later.stretch.from), (chord.ends.to, later.stretch.to)] {
    if not old_ends.has(end) and end.distance(own_end) <= corner_spacing { return side }
  }

  none
}

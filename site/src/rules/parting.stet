// What one cut did to the piece that it was made in.
import ./knife { Aim, chords }
import ./piece { Piece, corner_spacing }
import ./plane { Edge }
import ./slices { Slices }

// These are as seen by someone who walks along the cut, so moving the cut doesn't swap them.
pub type Side = left | right

pub data Parting { cut: Edge, piece: Piece, left: Piece, right: Piece }

// It's none if there's no such cut.
pub fn Parting.of(slices: Slices, cut: Int) -> Parting? {
  if cut >= slices.cuts.size { return none }
  (before, after) = (slices.before(cut).pieces, slices.before(cut + 1).pieces)

  // The left half took the piece's place, and the right went at the end.
  for at, piece in before {
    if after[at] != piece {
      return Parting { cut: slices.cuts[cut], piece, left: after[at], right: after[cut + 1] }
    }
  }

  panic("the cut parted nothing")
}

pub fn Parting.half(self, side: Side) -> read Piece {
  if side == :left { @left } else { @right }
}

// The side from which a later cut ends on this one, or at a hole that this one opened. That's where
// its line has an end in one half that it didn't have in the piece.
pub fn Parting.side_met_by(self, later: Aim) -> Side? {
  (side, chord) = try Side.all
    .flat_map(side => chords(@half(side), later.line).map(chord => (side, chord)))
    .max_by(((_, chord)) => chord.overlap(later))
  old_ends = chords(@piece, later.line).flat_map(whole => [whole.ends.from, whole.ends.to])

  // Where several cuts meet, one can stop at the bent end of another, just short of this one.
  for (end, own_end) in [(chord.ends.from, later.stretch.from), (chord.ends.to, later.stretch.to)] {
    if not old_ends.has(end) and end.distance(own_end) <= corner_spacing { return side }
  }

  none
}

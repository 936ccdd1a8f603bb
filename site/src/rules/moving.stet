// What becomes of the later cuts when one is moved or removed.
import ./knife { Aim, chords }
import ./parting { Parting, Side }
import ./piece { corner_spacing }
import ./slices { Slices, is_kept }

pub fn without_cut(slices: Slices, cut: Int) -> Slices {
  var after = slices.before(cut)
  remake_later_cuts(edit after, cut, slices)
  after
}

// Makes the cuts that came after this one in `original`, each along its own line again, so one
// whose piece is the same stays just where it was. If this cut has been made somewhere else, those
// that ended on it stay on their own side of it, wherever they can still part a piece there.
pub fn remake_later_cuts(edit slices: Slices, cut: Int, original: Slices) {
  claim identical(slices.whole, old slices.whole)
  claim is_kept(old slices.cuts, slices.cuts)

  (was, now) = (Parting.of(original, cut), Parting.of(slices, cut))
  for aim in original.aims()[cut + 1..] {
    if now is some(moved) and was is some(unmoved) and unmoved.side_met_by(aim) is some(side) {
      if remake_on_side(edit slices, moved, side, aim) { continue }
    }

    slices.cut_as_aimed(aim)
  }
}

// Parts a piece on one side of an earlier cut, as near to that cut as it can. What's aimed at comes
// first, though, so that this doesn't jump over a cut that lies between.
fn remake_on_side(edit slices: Slices, earlier: Parting, side: Side, aim: Aim) -> Bool {
  claim identical(slices.whole, old slices.whole)
  claim is_kept(old slices.cuts, slices.cuts)

  var choices = chords(earlier.half(side), aim.line)
    .flat_map(across => slices.chords_mostly_under(Aim { ..aim, stretch: across.ends }))
  choices.sort_by(chord => {
    is_elsewhere = chord.overlap(aim) <= corner_spacing * aim.line.length()
    (is_elsewhere, earlier.cut.squared_distance(chord.ends.middle()))
  })

  for chord in choices {
    if slices.cut_as_aimed(Aim { ..aim, stretch: chord.ends }) { return true }
  }

  false
}

// Which cuts a player means by a stroke.
import ./knife { Aim }
import ./piece { corner_spacing }
import ./plane { Edge }
import ./slices { Slices, is_kept }

// No cut ends further than this from its stroke's line, which allows for a sidestep and rounding.
const widest_stray = 36

// A chord's ends are rounded, so one that's shorter than this can point well away from its stroke.
const shortest_true_cut = 250

// A stroke whose ends are this near to a cut's, between them, runs from end to end of it.
const widest_drift = 4 * corner_spacing

// A hand that goes over a cut keeps within this of it, which is about four pixels.
const widest_wobble = 40

// A stroke that slants across a cut by one part in this many, or more, is crossing it. That's
// about the most that a wobble at each end can slant the shortest stroke: 80 across, in 250.
const crossing_slant = 3

// Both of the cut's ends are within 36 of the stroke's endless line, and some of the cut is beside
// the stroke.
pub spec fn lies_along(cut: Edge, stroke: Edge) -> Bool {
  stroke.side(cut.from) * stroke.side(cut.from) <= 36 * 36 * stroke.span()
    and stroke.side(cut.to) * stroke.side(cut.to) <= 36 * 36 * stroke.span()
    and (stroke.along(cut.from) > 0 or stroke.along(cut.to) > 0)
    and (stroke.along(cut.from) < stroke.span() or stroke.along(cut.to) < stroke.span())
}

// The cuts that someone means by a stroke. It cuts each piece that it goes most of the way across,
// and if there's no such piece, the one that it goes furthest into.
pub fn cuts_meant_by(slices: Slices, stroke: Edge) -> List<Edge> {
  crossed = slices.chords_mostly_under(Aim(stroke))
  if crossed.is_empty() { [stroke] } else { crossed.map(chord => chord.ends) }
}

// The crumb with the cuts that the stroke means, and no others.
pub fn with_stroke(before: Slices, stroke: Edge) -> Slices {
  require stroke.span() > 0
  claim identical(result.whole, before.whole) and is_kept(before.cuts, result.cuts)
  claim result.cuts.size > before.cuts.size or identical(result, before)
  claim every i in before.cuts.size..result.cuts.size { lies_along(result.cuts[i], stroke) }

  var after = before
  for stretch in cuts_meant_by(before, stroke) {
    line = if stretch.length() < shortest_true_cut { stroke } else { stretch }
    after.cut_as_aimed(Aim { line, stretch }, is_wanted: cut => {
      is_on_stroke(cut, stroke) and not before.cuts.any(earlier => goes_over(stroke, cut, earlier))
    })
  }

  after
}

fn is_on_stroke(cut: Edge, stroke: Edge) -> Bool {
  claim result == lies_along(cut, stroke)

  (start, end) = (stroke.along(cut.from), stroke.along(cut.to))
  max(start, end) > 0
    and min(start, end) < stroke.span()
    and stroke.squared_distance_to_line(cut.from) <= widest_stray * widest_stray
    and stroke.squared_distance_to_line(cut.to) <= widest_stray * widest_stray
}

// Whether the part of the stroke that's beside this cut only goes over an earlier one. A stroke
// that crosses the earlier cut doesn't, even if it parts a thin neck there. Nor does one that runs
// from end to end of this cut, as a hint does that stops at such a neck.
fn goes_over(stroke: Edge, cut: Edge, earlier: Edge) -> Bool {
  if cut.drift_from(stroke) <= widest_drift { return false }
  across = stroke.side(earlier.to) - stroke.side(earlier.from)
  along = stroke.along(earlier.to) - stroke.along(earlier.from)
  crossing_slant * across.abs() < along.abs() and [cut.from, cut.to].all(end => {
    earlier.squared_distance(stroke.nearest_to(end)) < widest_wobble * widest_wobble
  })
}

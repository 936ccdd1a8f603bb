// The crumb as it lies after some cuts.
import ./balance { area }
import ./knife { Aim, Chord, chords }
import ./parting { Parting, Side }
import ./piece { Piece, corner_spacing }
import ./plane { Edge, Point }

// A cut isn't made if it would only take off a speck, or a shaving that's thinner than this.
const smallest_area = 30_000
const thinnest_shaving = 40

// A cut that grazes a hole or an edge can cross it, once it's been bent to whole units and to the
// nearest corners. It's then slid aside by one of these distances.
const sidesteps = [1, -1, 2, -2, 4, -4, 8, -8, 16, -16, 32, -32]

// No cut ends further than this from its stroke's line, which allows for a sidestep and rounding.
const widest_stray = 36

// A stroke whose ends are this near to a cut's, between them, runs from end to end of it.
const widest_drift = 4 * corner_spacing

// A chord's ends are rounded, so one that's shorter than this can point well away from its stroke.
const shortest_true_cut = 250

pub spec fn total_layers(pieces: [Piece], point: Point) -> Int {
  pieces.sum(piece => piece.layers(point))
}

// None of the earlier cuts has moved or gone.
pub spec fn is_kept(before: [Edge], after: [Edge]) -> Bool {
  before.size <= after.size and every i, cut in before { after[i] == cut }
}

// Both of the cut's ends are within 36 of the stroke's endless line, and some of the cut is beside
// the stroke.
pub spec fn lies_along(cut: Edge, stroke: Edge) -> Bool {
  stroke.side(cut.from) * stroke.side(cut.from) <= 36 * 36 * stroke.span()
    and stroke.side(cut.to) * stroke.side(cut.to) <= 36 * 36 * stroke.span()
    and (stroke.along(cut.from) > 0 or stroke.along(cut.to) > 0)
    and (stroke.along(cut.from) < stroke.span() or stroke.along(cut.to) < stroke.span())
}

pub type Slices {
  pub readonly whole: Piece,
  pub readonly pieces: List<Piece>,
  // The cuts that were made, in order, each from rim to rim of the piece that it parted.
  pub readonly cuts: List<Edge>,
  // The line that each cut was made along. Its rounded ends give a slightly different one, which
  // can pass on the other side of a corner.
  lines: List<Edge> = [],
  // The crumb as it lay before the last cut.
  previous: Frozen<Slices>? = none,
}
  // No crumb is lost or invented: at every point, the pieces add up to just what the whole had.
  claim every point: Point { total_layers(@pieces, point) == @whole.layers(point) }
  claim @pieces.size == @cuts.size + 1
  claim if @cuts.is_empty() { identical(@pieces[0], @whole) }
  // No cut leaves a piece in several parts.
  claim if not @cuts.is_empty() {
    every piece in @pieces { piece.is_in_one_part() }
  }

  claim @lines.size == @cuts.size and (@previous is none) == @cuts.is_empty()
  claim if @previous is some(previous) {
    identical(previous.whole, @whole) and previous.cuts == @cuts[..@cuts.size - 1]
  }

// Makes each cut in turn, and passes over any that wouldn't part a piece.
pub fn Slices.new(whole: Piece, strokes: [Edge]) -> Slices {
  claim identical(result.whole, whole)
  claim if strokes.is_empty() { result.cuts.is_empty() }

  var slices = Slices { whole, pieces: [whole], cuts: [] }
  for stroke in strokes { slices.cut(stroke) }
  slices
}

// The same, for cuts that each have a line of their own.
pub fn Slices.aimed(whole: Piece, aims: [Aim]) -> Slices {
  claim identical(result.whole, whole) and result.cuts.size <= aims.size

  var slices = Slices(whole, [])
  for aim in aims { slices.cut_at(aim) }
  slices
}

// How to make these cuts again, each along its own line.
pub fn Slices.aims(self) -> List<Aim> {
  List.filled_by(@cuts.size, i => Aim { line: @lines[i], stretch: @cuts[i] })
}

// The crumb just as it lay before this cut was made.
pub fn Slices.before(self, cut: Int) -> Slices {
  require 0 <= cut <= @cuts.size
  claim identical(result.whole, @whole) and result.cuts == @cuts[..cut]

  if cut == @cuts.size { return copy self }
  previous = @previous else panic("there are no cuts")
  previous.before(cut)
}

// What this cut did. It's none if there's no such cut.
fn Slices.parting(self, cut: Int) -> Parting? {
  if cut >= @cuts.size { return none }
  (before, after) = (@before(cut).pieces, @before(cut + 1).pieces)

  // The left half took the piece's place, and the right went at the end.
  for at, piece in before {
    if after[at] != piece {
      return Parting { cut: @cuts[cut], piece, left: after[at], right: after[cut + 1] }
    }
  }

  panic("the cut parted nothing")
}

// Makes the cuts that came after this one in `original`, each along its own line again, so one
// whose piece is the same stays just where it was. If this cut has been made somewhere else, those
// that ended on it stay on their own side of it, wherever they can still part a piece there.
pub fn Slices.remake_after(edit self, cut: Int, original: Slices) {
  claim identical(@whole, old @whole)
  claim is_kept(old @cuts, @cuts)

  (was, now) = (original.parting(cut), @parting(cut))
  for later in cut + 1..original.cuts.size {
    aim = Aim { line: original.lines[later], stretch: original.cuts[later] }
    if now is some(moved) and was is some(unmoved) and unmoved.side_met_by(aim) is some(side) {
      if @cut_beside(moved, side, aim) { continue }
    }

    @cut_at(aim)
  }
}

// Parts a piece on one side of an earlier cut, as near to that cut as it can. What's aimed at comes
// first, though, so that this doesn't jump over a cut that lies between.
fn Slices.cut_beside(edit self, earlier: Parting, side: Side, aim: Aim) -> Bool {
  claim identical(@whole, old @whole)
  claim is_kept(old @cuts, @cuts)

  var choices = chords(earlier.half(side), aim.line)
    .flat_map(across => @chords_mostly_under(Aim { ..aim, stretch: across.ends }))
  choices.sort_by(chord => {
    is_elsewhere = chord.overlap(aim) <= corner_spacing * aim.line.length()
    (is_elsewhere, earlier.cut.squared_distance(chord.ends.middle()))
  })

  for chord in choices {
    if @cut_at(Aim { ..aim, stretch: chord.ends }) { return true }
  }

  false
}

pub fn Slices.without(self, cut: Int) -> Slices {
  var after = @before(cut)
  after.remake_after(cut, self)
  after
}

pub fn Slices.cut(edit self, stroke: Edge) -> ignorable Bool { @cut_at(Aim(stroke)) }

fn Slices.cut_at(edit self, aim: Aim) -> ignorable Bool { @cut_if(aim, _ => true) }

// Parts one piece, along whichever chord is aimed at most, so long as that cut is wanted.
fn Slices.cut_if(edit self, aim: Aim, is_wanted: fn(Edge) -> Bool) -> ignorable Bool {
  claim identical(@whole, old @whole)
  claim is_kept(old @cuts, @cuts)
  claim if result {
    @pieces.size == old @pieces.size + 1 and is_wanted(@cuts[@cuts.size - 1])
  } else {
    identical(self, old self)
  }

  (at, chord) = @main_chord(aim) else return false
  if not is_wanted(chord.ends) { return false }
  outcome = @cut_along(at, chord)
  if outcome != :tangled { return outcome == :made }

  // A step to one side can run into what was grazed and stop there, so the least change comes
  // first.
  nearby = sidesteps.filter_map(distance => @main_chord(aim.slid(distance)))
  for (place, other) in nearby.sorted_by(((_, other)) => drift(chord.ends, other.ends)) {
    if is_wanted(other.ends) and @cut_along(place, other) == :made { return true }
  }

  false
}

fn drift(cut: Edge, other: Edge) -> Int {
  cut.from.distance(other.from) + cut.to.distance(other.to)
}

type Outcome = made | missed | tangled

fn Slices.cut_along(edit self, at: Int, chord: Chord) -> Outcome {
  claim identical(@whole, old @whole)
  claim is_kept(old @cuts, @cuts)
  claim if result == :made {
    @pieces.size == old @pieces.size + 1 and @cuts[@cuts.size - 1] == chord.ends
  } else {
    identical(self, old self)
  }

  (one, other) = @pieces[at].cut(chord.seams) else return :missed
  if is_speck(one, chord.ends) or is_speck(other, chord.ends) { return :missed }
  if not one.is_in_one_part() or not other.is_in_one_part() { return :tangled }
  @previous = Frozen.of(copy self)
  @pieces[at] = one
  @pieces.push(other)
  @cuts.push(chord.ends)
  @lines.push(chord.line)
  :made
}

// The cuts that someone means by a stroke. It cuts each piece that it goes most of the way across,
// and if there's no such piece, the one that it goes furthest into.
pub fn Slices.cuts_meant_by(self, stroke: Edge) -> List<Edge> {
  crossed = @chords_mostly_under(Aim(stroke))
  if crossed.is_empty() { [stroke] } else { crossed.map(chord => chord.ends) }
}

// Makes the cuts that the stroke means, and no others.
pub fn Slices.draw(edit self, stroke: Edge) {
  require stroke.span() > 0
  claim identical(@whole, old @whole) and is_kept(old @cuts, @cuts)
  claim @cuts.size > old @cuts.size or identical(self, old self)
  claim every i in (old @cuts).size..@cuts.size { lies_along(@cuts[i], stroke) }

  earlier = copy @cuts
  for stretch in @cuts_meant_by(stroke) {
    line = if stretch.length() < shortest_true_cut { stroke } else { stretch }
    @cut_if(Aim { line, stretch }, cut => {
      is_on_stroke(cut, stroke) and not earlier.any(other => goes_over(stroke, cut, other))
    })
  }
}

fn is_on_stroke(cut: Edge, stroke: Edge) -> Bool {
  claim result == lies_along(cut, stroke)

  (start, end) = (stroke.along(cut.from), stroke.along(cut.to))
  max(start, end) > 0
    and min(start, end) < stroke.span()
    and stroke.squared_distance_to_line(cut.from) <= widest_stray * widest_stray
    and stroke.squared_distance_to_line(cut.to) <= widest_stray * widest_stray
}

// Whether the part of the stroke that's beside this cut only goes over an earlier one. A stroke
// that crosses the earlier cut doesn't, even if it parts a thin neck there. Nor does one that runs
// from end to end of this cut, as a hint does that stops at such a neck.
fn goes_over(stroke: Edge, cut: Edge, earlier: Edge) -> Bool {
  if drift(cut, stroke) <= widest_drift { return false }
  across = stroke.side(earlier.to) - stroke.side(earlier.from)
  along = stroke.along(earlier.to) - stroke.along(earlier.from)
  3 * across.abs() < along.abs() and [cut.from, cut.to].all(end => {
    earlier.squared_distance(stroke.nearest_to(end)) < thinnest_shaving * thinnest_shaving
  })
}

fn Slices.main_chord(self, aim: Aim) -> (Int, Chord)? {
  @chords_under(aim).max_by(((_, chord)) => chord.overlap(aim))
}

fn Slices.chords_mostly_under(self, aim: Aim) -> List<Chord> {
  @chords_under(aim).map(((_, chord)) => chord).filter(chord => chord.is_mostly_under(aim))
}

// Each chord that's aimed at, with the position of its piece.
fn Slices.chords_under(self, aim: Aim) -> List<(Int, Chord)> {
  var found = List<(Int, Chord)>()
  for at, piece in @pieces {
    for chord in chords(piece, aim.line) {
      if chord.overlap(aim) > 0 { found.push((at, chord)) }
    }
  }

  found
}

fn is_speck(piece: Piece, cut: Edge) -> Bool {
  area(piece) < max(smallest_area, thinnest_shaving * cut.length())
}

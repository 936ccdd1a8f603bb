// The crumb as it lies after some cuts.
import ./balance { area }
import ./knife { Aim, Chord, chords }
import ./piece { Piece }
import ./plane { Edge, Point }

// A cut isn't made if it would only take off a speck, or a shaving that's thinner than this.
const smallest_area = 30_000
const thinnest_shaving = 40

// A cut that grazes a hole or an edge can cross it, once it's been bent to whole units and to the
// nearest corners. It's then slid aside by one of these distances.
const sidesteps = [1, -1, 2, -2, 4, -4, 8, -8, 16, -16, 32, -32]

pub spec fn total_layers(pieces: [Piece], point: Point) -> Int {
  pieces.sum(piece => piece.layers(point))
}

// None of the earlier cuts has moved or gone.
pub spec fn is_kept(before: [Edge], after: [Edge]) -> Bool {
  before.size <= after.size and every i, cut in before { after[i] == cut }
}

// Both of the cut's ends are within 36 of the stroke's endless line, and some of the cut is beside
// the stroke.
pub spec fn lies_along(cut: Edge, stroke: Edge) -> Bool {
  stroke.side(cut.from) * stroke.side(cut.from) <= 36 * 36 * stroke.span()
    and stroke.side(cut.to) * stroke.side(cut.to) <= 36 * 36 * stroke.span()
    and (stroke.along(cut.from) > 0 or stroke.along(cut.to) > 0)
    and (stroke.along(cut.from) < stroke.span() or stroke.along(cut.to) < stroke.span())
}

pub type Slices {
  pub readonly whole: Piece,
  pub readonly pieces: List<Piece>,
  // The cuts that were made, in order, each from rim to rim of the piece that it parted.
  pub readonly cuts: List<Edge>,
  // The line that each cut was made along. Its rounded ends give a slightly different one, which
  // can pass on the other side of a corner.
  lines: List<Edge> = [],
  // The crumb as it lay before the last cut.
  previous: Frozen<Slices>? = none,
}
  // No crumb is lost or invented: at every point, the pieces add up to just what the whole had.
  claim every point: Point { total_layers(@pieces, point) == @whole.layers(point) }
  claim @pieces.size == @cuts.size + 1
  claim if @cuts.is_empty() { identical(@pieces[0], @whole) }
  // No cut leaves a piece in several parts.
  claim if not @cuts.is_empty() {
    every piece in @pieces { piece.is_in_one_part() }
  }

  claim @lines.size == @cuts.size and (@previous is none) == @cuts.is_empty()
  claim if @previous is some(previous) {
    identical(previous.whole, @whole) and previous.cuts == @cuts[..@cuts.size - 1]
  }

// Makes each cut in turn, and passes over any that wouldn't part a piece.
pub fn Slices.new(whole: Piece, strokes: [Edge]) -> Slices {
  claim identical(result.whole, whole)
  claim if strokes.is_empty() { result.cuts.is_empty() }

  var slices = Slices { whole, pieces: [whole], cuts: [] }
  for stroke in strokes { slices.cut(stroke) }
  slices
}

// The same, for cuts that each have a line of their own.
pub fn Slices.aimed(whole: Piece, aims: [Aim]) -> Slices {
  claim identical(result.whole, whole) and result.cuts.size <= aims.size

  var slices = Slices(whole, [])
  for aim in aims { slices.cut_at(aim) }
  slices
}

// How to make these cuts again, each along its own line.
pub fn Slices.aims(self) -> List<Aim> {
  List.filled_by(@cuts.size, i => Aim { line: @lines[i], stretch: @cuts[i] })
}

// The crumb just as it lay before this cut was made.
pub fn Slices.before(self, cut: Int) -> Slices {
  require 0 <= cut <= @cuts.size
  claim identical(result.whole, @whole) and result.cuts == @cuts[..cut]

  if cut == @cuts.size { return copy self }
  previous = @previous else panic("there are no cuts")
  previous.before(cut)
}

// Makes the cuts that came after this one in `original`, each along its own line again. So one that
// ended at a cut goes on doing so, and one whose piece is the same stays just where it was.
pub fn Slices.remake_after(edit self, cut: Int, original: Slices) {
  claim identical(@whole, old @whole)
  claim is_kept(old @cuts, @cuts)

  for later in cut + 1..original.cuts.size {
    @cut_at(Aim { line: original.lines[later], stretch: original.cuts[later] })
  }
}

pub fn Slices.without(self, cut: Int) -> Slices {
  var after = @before(cut)
  after.remake_after(cut, self)
  after
}

pub fn Slices.cut(edit self, stroke: Edge) -> ignorable Bool { @cut_at(Aim(stroke)) }

// Parts one piece, along whichever chord is aimed at most.
fn Slices.cut_at(edit self, aim: Aim) -> ignorable Bool {
  claim identical(@whole, old @whole)
  claim is_kept(old @cuts, @cuts)
  claim if result { @pieces.size == old @pieces.size + 1 } else { identical(self, old self) }

  (at, chord) = @main_chord(aim) else return false
  outcome = @cut_along(at, chord)
  if outcome != :tangled { return outcome == :made }

  // A step to one side can run into what was grazed and stop there, so the least change comes
  // first.
  nearby = sidesteps.filter_map(distance => @main_chord(aim.slid(distance)))
  for (place, other) in nearby.sorted_by(((_, other)) => drift(chord.ends, other.ends)) {
    if @cut_along(place, other) == :made { return true }
  }

  false
}

fn drift(cut: Edge, other: Edge) -> Int {
  cut.from.distance(other.from) + cut.to.distance(other.to)
}

type Outcome = made | missed | tangled

fn Slices.cut_along(edit self, at: Int, chord: Chord) -> Outcome {
  claim identical(@whole, old @whole)
  claim is_kept(old @cuts, @cuts)
  claim if result == :made {
    @pieces.size == old @pieces.size + 1
  } else {
    identical(self, old self)
  }

  (one, other) = @pieces[at].cut(chord.seams) else return :missed
  if is_speck(one, chord.ends) or is_speck(other, chord.ends) { return :missed }
  if not one.is_in_one_part() or not other.is_in_one_part() { return :tangled }
  @previous = Frozen.of(copy self)
  @pieces[at] = one
  @pieces.push(other)
  @cuts.push(chord.ends)
  @lines.push(chord.line)
  :made
}

// The cuts that someone means by a stroke. It cuts each piece that it goes most of the way across,
// and if there's no such piece, the one that it goes furthest into.
pub fn Slices.cuts_meant_by(self, stroke: Edge) -> List<Edge> {
  crossed = @chords_under(Aim(stroke)).filter(((_, chord)) => chord.is_mostly_under(stroke))
  if crossed.is_empty() { [stroke] } else { crossed.map(((_, chord)) => chord.ends) }
}

fn Slices.main_chord(self, aim: Aim) -> (Int, Chord)? {
  @chords_under(aim).max_by(((_, chord)) => chord.overlap(aim))
}

// Each chord that's aimed at, with the position of its piece.
fn Slices.chords_under(self, aim: Aim) -> List<(Int, Chord)> {
  var found = List<(Int, Chord)>()
  for at, piece in @pieces {
    for chord in chords(piece, aim.line) {
      if chord.overlap(aim) > 0 { found.push((at, chord)) }
    }
  }

  found
}

fn is_speck(piece: Piece, cut: Edge) -> Bool {
  area(piece) < max(smallest_area, thinnest_shaving * cut.length())
}

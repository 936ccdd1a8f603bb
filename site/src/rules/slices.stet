// The crumb as it lies after some cuts. Only this file can part a piece, and it keeps them all
// whole. strokes.stet says where a player's stroke cuts, and moving.stet remakes cuts after a move.
import ./balance { area }
import ./knife { Aim, Chord, chords }
import ./piece { Piece }
import ./plane { Edge, Point }

// A cut isn't made if it would only take off a speck, or a shaving that's thinner than this.
const smallest_area = 30_000
const thinnest_shaving = 40

// A cut that grazes a hole or an edge can cross it, once it's been bent to whole units and to the
// nearest corners. It's then slid aside by one of these distances.
const sidesteps = [1, -1, 2, -2, 4, -4, 8, -8, 16, -16, 32, -32]

pub spec fn total_layers(pieces: [Piece], point: Point) -> Int {
  pieces.sum(piece => piece.layers(point))
}

// None of the earlier cuts has moved or gone.
pub spec fn is_kept(before: [Edge], after: [Edge]) -> Bool {
  before.size <= after.size and every i, cut in before { after[i] == cut }
}

pub type Slices {
  pub readonly whole: Piece,
  pub readonly pieces: List<Piece>,
  // The cuts that were made, in order, each from rim to rim of the piece that it parted.
  pub readonly cuts: List<Edge>,
  // The line that each cut was made along. Its rounded ends give a slightly different one, which
  // can pass on the other side of a corner.
  lines: List<Edge> = [],
  // The crumb as it lay before the last cut.
  previous: Frozen<Slices>? = none,
}
  // No crumb is lost or invented: at every point, the pieces add up to just what the whole had.
  claim every point: Point { total_layers(@pieces, point) == @whole.layers(point) }
  claim @pieces.size == @cuts.size + 1
  claim if @cuts.is_empty() { identical(@pieces[0], @whole) }
  // No cut leaves a piece in several parts.
  claim if not @cuts.is_empty() {
    every piece in @pieces { piece.is_in_one_part() }
  }

  claim @lines.size == @cuts.size and (@previous is none) == @cuts.is_empty()
  claim if @previous is some(previous) {
    identical(previous.whole, @whole) and previous.cuts == @cuts[..@cuts.size - 1]
  }

// The uncut crumb.
pub fn Slices.new(whole: Piece) -> Slices {
  claim identical(result.whole, whole) and result.cuts.is_empty()

  Slices { whole, pieces: [whole], cuts: [] }
}

// Makes each cut in turn, and passes over any that wouldn't part a piece.
pub fn Slices.aimed(whole: Piece, aims: [Aim]) -> Slices {
  claim identical(result.whole, whole) and result.cuts.size <= aims.size

  var slices = Slices(whole)
  for aim in aims { slices.cut_as_aimed(aim) }
  slices
}

// How to make these cuts again, each along its own line.
pub fn Slices.aims(self) -> List<Aim> {
  List.filled_by(@cuts.size, i => Aim { line: @lines[i], stretch: @cuts[i] })
}

// The crumb just as it lay before this cut was made.
pub fn Slices.before(self, cut: Int) -> Slices {
  require 0 <= cut <= @cuts.size
  claim identical(result.whole, @whole) and result.cuts == @cuts[..cut]

  if cut == @cuts.size { return copy self }
  previous = @previous else panic("there are no cuts")
  previous.before(cut)
}

// Parts the one piece that this line goes furthest through. A player's stroke has more rules.
pub fn Slices.cut(edit self, line: Edge) -> ignorable Bool { @cut_as_aimed(Aim(line)) }

pub fn is_any_cut(_: Edge) -> Bool { true }

// Parts one piece, along whichever chord is aimed at most, so long as that cut is wanted.
pub fn Slices.cut_as_aimed(
  edit self,
  aim: Aim,
  is_wanted: fn(Edge) -> Bool = is_any_cut,
) -> ignorable Bool {
  claim identical(@whole, old @whole)
  claim is_kept(old @cuts, @cuts)
  claim if result {
    @pieces.size == old @pieces.size + 1 and is_wanted(@cuts[@cuts.size - 1])
  } else {
    identical(self, old self)
  }

  (at, chord) = @main_chord(aim) else return false
  if not is_wanted(chord.ends) { return false }
  split = @split(at, chord)
  if split != :tangled { return split == :made }

  // A step to one side can run into what was grazed and stop there, so the least change comes
  // first.
  nearby = sidesteps.filter_map(distance => @main_chord(aim.slid(distance)))
  for (place, other) in nearby.sorted_by(((_, other)) => chord.ends.drift_from(other.ends)) {
    if is_wanted(other.ends) and @split(place, other) == :made { return true }
  }

  false
}

type Split = made | missed | tangled

// Puts the two halves of a piece in its place, unless one would be a speck or in several parts.
fn Slices.split(edit self, at: Int, chord: Chord) -> Split {
  claim identical(@whole, old @whole)
  claim is_kept(old @cuts, @cuts)
  claim if result == :made {
    @pieces.size == old @pieces.size + 1 and @cuts[@cuts.size - 1] == chord.ends
  } else {
    identical(self, old self)
  }

  (one, other) = @pieces[at].cut(chord.seams) else return :missed
  if is_speck(one, chord.ends) or is_speck(other, chord.ends) { return :missed }
  if not one.is_in_one_part() or not other.is_in_one_part() { return :tangled }
  @previous = Frozen.of(copy self)
  @pieces[at] = one
  @pieces.push(other)
  @cuts.push(chord.ends)
  @lines.push(chord.line)
  :made
}

fn Slices.main_chord(self, aim: Aim) -> (Int, Chord)? {
  @chords_under(aim).max_by(((_, chord)) => chord.overlap(aim))
}

pub fn Slices.chords_mostly_under(self, aim: Aim) -> List<Chord> {
  @chords_under(aim).map(((_, chord)) => chord).filter(chord => chord.is_mostly_under(aim))
}

// Each chord that's aimed at, with the position of its piece.
fn Slices.chords_under(self, aim: Aim) -> List<(Int, Chord)> {
  var found = List<(Int, Chord)>()
  for at, piece in @pieces {
    for chord in chords(piece, aim.line) {
      if chord.overlap(aim) > 0 { found.push((at, chord)) }
    }
  }

  found
}

fn is_speck(piece: Piece, cut: Edge) -> Bool {
  area(piece) < max(smallest_area, thinnest_shaving * cut.length())
}

// Finds where a straight line would cut a piece. This only proposes seams: `Piece.cut` makes them,
// and keeps the whole crumb whatever is proposed here.
import ./piece { Piece, Seam, corner_spacing }
import ./plane { Edge, Point }

// No drag goes half this far, and the knife's sums could overflow for a line that's much further.
pub const farthest = 200_000

// A straight way across a piece, from rim to rim, which has a seam on each side of every hole.
pub data Chord { line: Edge, ends: Edge, seams: List<Seam> }

// `hole` is none where the line crosses the rim.
data Crossing { edge: Edge, at: Point, hole: Int? }

// Each chord of the piece that lies on the endless line through `line`. A piece that bends round,
// as a crescent does, can have several.
pub fn chords(piece: Piece, line: Edge) -> List<Chord> {
  var found = List<Chord>(), seams = List<Seam>(), start = line.from
  for (entry, exit) in solid_stretches(piece, line) {
    // A line that grazes a hole can nick its side, and that parts nothing.
    if entry.hole is not none and entry.hole == exit.hole { continue }
    if entry.hole is none { start = entry.at }
    via = Edge(entry.at, exit.at).stops(corner_spacing)
    seams.push(Seam { entry: entry.edge, via, exit: exit.edge })
    if exit.hole is none {
      found.push(Chord { line, ends: Edge(start, exit.at), seams: replace(edit seams, []) })
    }
  }

  found
}

// Where the line enters the crumb and next leaves it, in order along the line. The entries and the
// exits are sorted apart, so that rounding can't put an exit before its entry.
fn solid_stretches(piece: Piece, line: Edge) -> List<(Crossing, Crossing)> {
  var all = crossings(piece.rim.edges, line, none)
  for i, hole in piece.holes { all.extend(crossings(hole.edges, line, i)) }
  all.sort_by(crossing => line.along(crossing.at))
  entries = all.filter(crossing => line.side(crossing.edge.from) > 0)
  exits = all.filter(crossing => line.side(crossing.edge.from) <= 0)
  List.filled_by(entries.size, i => (entries[i], exits[i]))
}

fn crossings(edges: [Edge], line: Edge, hole: Int?) -> List<Crossing> {
  edges.filter_map(edge => Crossing { edge, at: try edge.crossing(line), hole })
}

// Where to cut: on the endless line through `line`, at the part of it that's beside `stretch`.
pub data Aim { line: Edge, stretch: Edge }

pub fn Aim.new(line: Edge) -> Aim { Aim { line, stretch: line } }

// An aim that's been read from a link or from storage could be anywhere.
pub fn Aim.is_near(self) -> Bool {
  [@line.from, @line.to, @stretch.from, @stretch.to].all(
    point => point.x.abs() <= farthest and point.y.abs() <= farthest
  )
}

pub fn Aim.slid(self, distance: Int) -> Aim {
  Aim { line: @line.slid(distance), stretch: @stretch.slid(distance) }
}

// How much of the chord is aimed at, in the units of `aim.line.along`.
pub fn Chord.overlap(self, aim: Aim) -> Int {
  Aim { line, stretch } = aim
  min(line.along(@ends.to), line.along(stretch.to))
    - max(line.along(@ends.from), line.along(stretch.from))
}

pub fn Chord.is_mostly_under(self, aim: Aim) -> Bool {
  2 * @overlap(aim) > aim.line.along(@ends.to) - aim.line.along(@ends.from)
}

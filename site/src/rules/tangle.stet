// Finds where outlines cross or touch. A piece whose rim does that is really in several parts.
import ./plane { Edge }

part proofs/tangle

// Edges are compared in runs of this many, so that most pairs are ruled out a run at a time.
const run_size = 16

// The rule, pair by pair.
pub spec fn is_untangled(edges: [Edge]) -> Bool {
  every later in 0..edges.size {
    every earlier in 0..later { not clash(edges[earlier], edges[later]) }
  }
}

// Whether two edges have a point in common, unless one carries on from the other.
fn clash(one: Edge, other: Edge) -> Bool {
  bounds(one).overlaps(bounds(other))
    and one.to != other.from
    and other.to != one.from
    and reaches_line(one, other)
    and reaches_line(other, one)
}

fn reaches_line(edge: Edge, line: Edge) -> Bool {
  (start, end) = (line.side(edge.from), line.side(edge.to))
  min(start, end) <= 0 <= max(start, end)
}

// The place that's `part` of `whole` of the way from one number to another, times `whole`.
spec fn blend(from: Int, to: Int, part: Int, whole: Int) -> Int {
  from * (whole - part) + to * part
}

// Wherever two edges meet, even between whole units, `clash` sees it.
pub proof fn no_meeting_is_missed(one: Edge, other: Edge, part: Int, other_part: Int, whole: Int) {
  require 0 <= part <= whole, 0 <= other_part <= whole, whole > 0
  require blend(one.from.x, one.to.x, part, whole)
    == blend(other.from.x, other.to.x, other_part, whole)
  require blend(one.from.y, one.to.y, part, whole)
    == blend(other.from.y, other.to.y, other_part, whole)
  claim clash(one, other) or one.to == other.from or other.to == one.from

  ranges_overlap(one.from.x, one.to.x, part, other.from.x, other.to.x, other_part, whole)
  ranges_overlap(one.from.y, one.to.y, part, other.from.y, other.to.y, other_part, whole)
  meeting_reaches_line(one, other, part, other_part, whole)
  meeting_reaches_line(other, one, other_part, part, whole)
}

pub fn has_tangle(edges: [Edge]) -> Bool {
  claim result == not is_untangled(edges)

  runs = List.filled_by(edges.size.ceil_div(run_size), run => bounds_of_run(edges, run))
  for later in 0..runs.size {
    invariant every j in 0..min(run_size * later, edges.size) {
      every i in 0..j { not clash(edges[i], edges[j]) }
    }

    for earlier in 0..later + 1 {
      invariant every j in run_size * later..end_of_run(edges, later) {
        every i in 0..min(run_size * earlier, j) { not clash(edges[i], edges[j]) }
      }

      if runs[earlier].overlaps(runs[later]) and runs_clash(edges, earlier, runs[earlier], later) {
        return true
      }
    }
  }

  false
}

fn runs_clash(edges: [Edge], earlier: Int, earlier_bounds: Bounds, later: Int) -> Bool {
  proved require 0 <= earlier <= later, holds_run(earlier_bounds, edges, earlier)
  claim result == any j in run_size * later..end_of_run(edges, later) {
    any i in run_size * earlier..min(run_size * (earlier + 1), j) { clash(edges[i], edges[j]) }
  }

  for j in run_size * later..end_of_run(edges, later) {
    if not earlier_bounds.overlaps(bounds(edges[j])) { continue }
    for i in run_size * earlier..min(run_size * (earlier + 1), j) {
      if clash(edges[i], edges[j]) { return true }
    }
  }

  false
}

fn end_of_run(edges: [Edge], run: Int) -> Int { min(run_size * (run + 1), edges.size) }

data Bounds { left: Int, top: Int, right: Int, bottom: Int }

fn Bounds.overlaps(self, other: Bounds) -> Bool {
  @left <= other.right and other.left <= @right and @top <= other.bottom and other.top <= @bottom
}

fn bounds(edge: Edge) -> Bounds {
  Bounds {
    left: min(edge.from.x, edge.to.x),
    top: min(edge.from.y, edge.to.y),
    right: max(edge.from.x, edge.to.x),
    bottom: max(edge.from.y, edge.to.y),
  }
}

fn Bounds.grown_by(self, other: Bounds) -> Bounds {
  Bounds {
    left: min(@left, other.left),
    top: min(@top, other.top),
    right: max(@right, other.right),
    bottom: max(@bottom, other.bottom),
  }
}

spec fn holds_run(all: Bounds, edges: [Edge], run: Int) -> Bool {
  every at in run_size * run..end_of_run(edges, run) { all.grown_by(bounds(edges[at])) == all }
}

fn bounds_of_run(edges: [Edge], run: Int) -> Bounds {
  require run >= 0
  claim holds_run(result, edges, run)

  var all = bounds(edges[run_size * run])
  for at in run_size * run..end_of_run(edges, run) { all = all.grown_by(bounds(edges[at])) }
  all
}

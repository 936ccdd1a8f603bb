// A crumb with its bearers in place.
import ./balance { balance_point }
import ./gesture { drawn }
import ./knife { Aim }
import ./piece { Piece }
import ./plane { Point }
import ./shapes { Oval }
import ./slices { Slices, total_layers }
import ./verdict { Verdict, are_all_carried, is_good, is_solved, is_win, judge_all, pieces_over }

part proofs/level

// A level whose hints haven't been tried yet. The oven makes many of these for each that it keeps.
pub type UntriedLevel {
  pub readonly raisins: List<Oval>,
  pub readonly bearers: List<Point>,
  pub readonly solution: Slices,
}
  claim are_well_placed(@bearers, @solution, @raisins)

pub type Level {
  pub readonly raisins: List<Oval>,
  pub readonly bearers: List<Point>,
  // The crumb as it's cut by the known cuts that the bearers were placed from.
  pub readonly solution: Slices,
}
  claim are_well_placed(@bearers, @solution, @raisins)
  // Every level can be solved, by drawing its hints in order, each from end to end.
  claim is_solved(drawn(@solution.whole, @solution.cuts).pieces, @raisins, @bearers)

// Every known piece would be carried, and nobody stands outside the crumb or in a hole.
spec fn are_well_placed(bearers: [Point], solution: Slices, raisins: [Oval]) -> Bool {
  bearers.size == solution.pieces.size
    and (every piece in solution.pieces { is_good(piece, raisins, bearers) })
    and every bearer in bearers { solution.whole.layers(bearer) > 0 }
}

// Makes the cuts, and stands a bearer at the balance point of each piece. It's none if that doesn't
// make a level, as when a piece balances over a hole.
pub fn UntriedLevel.from_cuts(crumb: Piece, raisins: [Oval], cuts: [Aim]) -> UntriedLevel? {
  solution = Slices.aimed(crumb, cuts)
  bearers = solution.pieces.filter_map(piece => balance_point(piece, raisins))
  if solution.cuts.size != cuts.size or bearers.size != solution.pieces.size { return none }
  if not bearers.all(bearer => crumb.covers(bearer)) { return none }
  if not are_all_carried(judge_all(solution.pieces, raisins, bearers)) { return none }
  UntriedLevel { raisins, bearers, solution }
}

// It's none if the hints don't win. A hint is a cut with its ends rounded, and a stroke along it
// can be too short to count, or can slip to the other side of something that the cut grazed.
pub fn Level.tried(take untried: UntriedLevel) -> Level? {
  UntriedLevel { raisins, bearers, solution } = take untried
  redrawn = drawn(solution.whole, solution.cuts)
  if not is_win(judge_all(redrawn.pieces, raisins, bearers), bearers.size) { return none }
  proof pairing_off(redrawn.pieces, bearers)
  Level { raisins, bearers, solution }
}

pub fn Level.uncut(self) -> Slices {
  claim identical(result.whole, @solution.whole)

  Slices(@solution.whole)
}

pub fn Level.judge(self, slices: Slices) -> List<Verdict> {
  proved require identical(slices.whole, @solution.whole)
  claim are_all_carried(result)
    == every piece in slices.pieces { is_good(piece, @raisins, @bearers) }

  // A win gives every bearer exactly one piece, and cuts that solve the crumb always win.
  claim is_win(result, @bearers.size) == is_solved(slices.pieces, @raisins, @bearers)

  // Nobody wins while a speck of the crumb stays behind.
  claim if are_all_carried(result) {
    every point: Point {
      if slices.whole.layers(point) > 0 {
        any piece in slices.pieces {
          piece.layers(point) > 0 and is_good(piece, @raisins, @bearers)
        }
      }
    }
  }

  proof pairing_off(slices.pieces, @bearers)
  judge_all(slices.pieces, @raisins, @bearers)
}

pub fn Level.is_won_by(self, slices: Slices) -> Bool {
  proved require identical(slices.whole, @solution.whole)

  is_win(@judge(slices), @bearers.size)
}

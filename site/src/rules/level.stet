// A crumb with its bearers in place.
import ./balance { balance_point }
import ./piece { Piece }
import ./plane { Edge, Point }
import ./shapes { Oval }
import ./slices { Slices }
import ./verdict { Verdict, are_all_carried, is_good, judge_all }

pub type Level {
  pub readonly raisins: List<Oval>,
  pub readonly bearers: List<Point>,
  // The crumb as it's cut by the known cuts that the bearers were placed from.
  pub readonly solution: Slices,
}
  // Every level can be solved.
  claim every piece in @solution.pieces { is_good(piece, @raisins, @bearers) }
  claim @bearers.size == @solution.pieces.size

// Makes the cuts, and stands a bearer at the balance point of each piece. It's none if that doesn't
// make a level, as when a piece balances over a hole.
pub fn Level.from_cuts(crumb: Piece, raisins: [Oval], cuts: [Edge]) -> Level? {
  solution = Slices(crumb, cuts)
  bearers = solution.pieces.filter_map(piece => balance_point(piece, raisins))
  if solution.cuts.size != cuts.size or bearers.size != solution.pieces.size { return none }
  if not are_all_carried(judge_all(solution.pieces, raisins, bearers)) { return none }
  Level { raisins, bearers, solution }
}

pub fn Level.cut(self, cuts: [Edge]) -> Slices {
  claim identical(result.whole, @solution.whole)

  Slices(@solution.whole, cuts)
}

pub fn Level.judge(self, slices: Slices) -> List<Verdict> {
  claim are_all_carried(result)
    == every piece in slices.pieces { is_good(piece, @raisins, @bearers) }

  // Nobody wins while a speck of the crumb stays behind.
  claim if are_all_carried(result) {
    every point: Point {
      if slices.whole.layers(point) > 0 {
        any piece in slices.pieces {
          piece.layers(point) > 0 and is_good(piece, @raisins, @bearers)
        }
      }
    }
  }

  judge_all(slices.pieces, @raisins, @bearers)
}

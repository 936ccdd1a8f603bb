// What becomes of each piece when the bearers stand up.
import ./balance { balance_point }
import ./piece { Piece }
import ./plane { Point }
import ./shapes { Oval }

// A piece balances if its balance point is anywhere over its bearer's head.
pub const head_radius = 200

// A bearer is given by their position in the level's list.
pub type Fate = carried(bearer: Int) | tipped(bearer: Int) | shared | left_over

pub data Verdict { balance: Point, bearers: List<Int>, fate: Fate }

// The rule, as the brief gives it.
pub spec fn is_good(piece: Piece, raisins: [Oval], bearers: [Point]) -> Bool {
  balance = balance_point(piece, raisins) else return false
  bearers.count(bearer => piece.layers(bearer) > 0) == 1 and any bearer in bearers {
    (dx, dy) = (balance.x - bearer.x, balance.y - bearer.y)
    piece.layers(bearer) > 0 and dx * dx + dy * dy <= head_radius * head_radius
  }
}

pub spec fn pieces_over(pieces: [Piece], bearer: Point) -> Int {
  pieces.count(piece => piece.layers(bearer) > 0)
}

// The brief's rule for a whole crumb: every piece is good, and there's one for each bearer.
pub spec fn is_solved(pieces: [Piece], raisins: [Oval], bearers: [Point]) -> Bool {
  (every piece in pieces { is_good(piece, raisins, bearers) })
    and every bearer in bearers { pieces_over(pieces, bearer) == 1 }
}

pub fn judge(piece: Piece, raisins: [Oval], bearers: [Point]) -> Verdict {
  spec beneath = bearers.count(bearer => piece.layers(bearer) > 0)
  claim (result.fate is :carried(_)) == is_good(piece, raisins, bearers)
  claim (result.fate is :left_over) == (beneath == 0)
  claim (result.fate is :shared) == (beneath > 1)
  claim balance_point(piece, raisins) == result.balance
  claim if result.fate is :carried(bearer) | :tipped(bearer) { piece.layers(bearers[bearer]) > 0 }

  balance = balance_point(piece, raisins) else panic("a piece weighs nothing")
  under = bearers_under(piece, bearers)
  fate: Fate = match under {
    [] => :left_over
    [bearer] if is_over_head(balance, bearers[bearer]) => :carried(bearer)
    [bearer] => :tipped(bearer)
    else => :shared
  }

  Verdict { balance, bearers: under, fate }
}

fn is_over_head(balance: Point, bearer: Point) -> Bool {
  balance.squared_distance(bearer) <= head_radius * head_radius
}

fn bearers_under(piece: Piece, bearers: [Point]) -> List<Int> {
  claim result.size == bearers.count(bearer => piece.layers(bearer) > 0)
  claim every i in result { 0 <= i < bearers.size and piece.layers(bearers[i]) > 0 }
  claim every i in 0..bearers.size {
    if piece.layers(bearers[i]) > 0 { result.has(i) }
  }

  var under = List<Int>()
  for i, bearer in bearers {
    if piece.covers(bearer) { under.push(i) }
  }

  under
}

pub fn judge_all(pieces: [Piece], raisins: [Oval], bearers: [Point]) -> List<Verdict> {
  claim result.size == pieces.size
  claim every i in 0..pieces.size { result[i] == judge(pieces[i], raisins, bearers) }
  claim are_all_carried(result) == every piece in pieces { is_good(piece, raisins, bearers) }

  pieces.map(piece => judge(piece, raisins, bearers))
}

// Counting is what rules out a bearer with two pieces, since it isn't proved that none overlap.
pub fn is_win(verdicts: [Verdict], bearer_count: Int) -> Bool {
  verdicts.size == bearer_count and are_all_carried(verdicts)
}

pub fn are_all_carried(verdicts: [Verdict]) -> Bool {
  verdicts.all(verdict => verdict.fate is :carried(_))
}

// Why counting the pieces is enough to give each bearer one.
part of level

// If each piece has one bearer and each bearer has some piece, then nobody has two exactly when
// there are as many pieces as bearers.
proof fn pairing_off(pieces: [Piece], bearers: [Point]) {
  claim if (every piece in pieces { bearers.count(bearer => piece.layers(bearer) > 0) == 1 })
      and (every bearer in bearers { total_layers(pieces, bearer) > 0 }) {
    (pieces.size == bearers.size) == every bearer in bearers { pieces_over(pieces, bearer) == 1 }
  }

  counted_both_ways(pieces, bearers)
  sum_of_ones(bearers, bearer => pieces_over(pieces, bearer))
  prove every bearer in bearers {
    if total_layers(pieces, bearer) > 0 { pieces_over(pieces, bearer) >= 1 }
  }
}

proof fn sum_of_ones<T: Exact>(items: [T], f: fn(T) -> Int) {
  claim if every item in items { f(item) >= 1 } {
    items.sum(f) >= items.size
      and (items.sum(f) == items.size) == every item in items { f(item) == 1 }
  }

  if items.size > 0 { sum_of_ones(items[..items.size - 1], f) }
}

proof fn counted_both_ways(pieces: [Piece], bearers: [Point]) {
  claim pieces.sum(piece => bearers.count(bearer => piece.layers(bearer) > 0))
    == bearers.sum(bearer => pieces_over(pieces, bearer))
}

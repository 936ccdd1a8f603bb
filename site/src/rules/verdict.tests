import ./samples { circle, horseshoe, slab }

test "a piece balances up to the very edge of its bearer's head, and no further" {
  expect judge(slab(), [], [Point(2120, 1160)]).fate == :carried(0)
  expect judge(slab(), [], [Point(2120, 1161)]).fate == :tipped(0)
}

test "a raisin tips a piece that would have balanced" {
  expect judge(slab(), [circle(500, 1000, 300)], [Point(2000, 1000)]).fate == :tipped(0)
}

test "two bearers can't share a piece, even if one is under its balance point" {
  verdict = judge(slab(), [], [Point(2000, 1000), Point(-500, 0), Point(300, 300)])
  expect verdict.fate == :shared and verdict.bearers == [0, 2]
}

test "a bearer who stands in a notch or a hole is under nothing" {
  expect judge(horseshoe(), [], [Point(1500, 1643)]).fate == :left_over
  expect judge(slab([circle(2000, 1000, 300)]), [], [Point(2000, 1000)]).fate == :left_over
}

test "bearers under other pieces make no difference" {
  expect judge(slab(), [], [Point(-500, 0), Point(2000, 1000)]).fate == :carried(1)
}

// No cut is known to make pieces overlap, so these are laid one on the other by hand.
test "it's no win if a bearer carries two pieces, or none" {
  (middle, outside) = (Point(2000, 1000), Point(-500, 0))
  expect is_win(judge_all([slab()], [], [middle]), 1)
  expect not is_win(judge_all([slab(), slab()], [], [middle]), 1)
  expect not is_win(judge_all([slab()], [], [middle, outside]), 2)
}

import ./samples { circle, horseshoe, slab }

test "a plain slab balances in its middle" {
  expect area(slab()) == 8_000_000
  expect balance_point(slab(), []) == Point(2000, 1000)
}

// The square is 9 with its middle at 1500, and the notch takes away 2 at 1000.
test "a horseshoe balances in its notch, where there's no crumb at all" {
  expect balance_point(horseshoe(), []) == Point(1500, 1643)
}

// A hole has 28 sides, so its area is 14 * 500² * sin(360° / 28) = 778,823. The balance point moves
// by 1000 * 778,823 / (8,000,000 - 778,823) = 108.
test "a hole pushes the balance point away" {
  expect balance_point(slab([circle(1000, 1000, 500)]), []) == Point(2108, 1000)
}

// A raisin has 20 sides, so its area is 10 * 300² * sin(18°) = 278,115, and it adds seven times
// that. The balance point moves by 1000 * 1,946,807 / 9,946,807 = 196.
test "a raisin pulls the balance point toward it" {
  expect balance_point(slab(), [circle(1000, 1000, 300)]) == Point(1804, 1000)
}

// Half of the raisin adds 973,403, at about 126 from the slab's side. The balance point moves by
// 1874 * 973,403 / 8,973,403 = 203.
test "only the part of a raisin that's in the piece counts" {
  expect balance_point(slab(), [circle(0, 1000, 300)]) == Point(1797, 1000)
  expect balance_point(slab(), [circle(-400, 1000, 300)]) == Point(2000, 1000)
  expect balance_point(horseshoe(), [circle(1500, 1000, 300)]) == Point(1500, 1643)
}

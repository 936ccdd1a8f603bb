import ./plane { Point }
import ./ring { Ring }
import ./samples { circle, horseshoe, slab }

fn is_tangled(corners: [(Int, Int)]) -> Bool {
  has_tangle(Ring(corners.map(((x, y)) => Point(x, y))).edges)
}

test is_tangled {
  [(0, 0), (10, 0), (10, 10), (0, 10)]                 => false
  [(0, 0), (5, 0), (5, 0), (8, 0), (10, 0), (10, 10)]  => false
  [(0, 0), (10, 0), (10, 10), (5, 1), (0, 10)]         => false
  [(0, 0), (10, 0), (10, 10), (5, 0), (0, 10)]         => true
  [(0, 0), (10, 10), (10, 0), (0, 10)]                 => true
  [(0, 0), (5, 5), (10, 0), (10, 10), (5, 5), (0, 10)] => true
  [(0, 0), (15, 0), (10, 0), (10, 10)]                 => true
}

test "a piece isn't in one part if a hole touches its rim or another hole" {
  expect horseshoe().is_in_one_part()
  expect slab([circle(1000, 301, 300), circle(1601, 301, 300)]).is_in_one_part()
  expect not slab([circle(1000, 300, 300)]).is_in_one_part()
  expect not slab([circle(1000, 301, 300), circle(1600, 301, 300)]).is_in_one_part()
}

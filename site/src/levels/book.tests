import random
import ../rules/gesture { Gesture }
import ../rules/level { Level }
import ../rules/model { expect_covered_as_by_rows, expect_in_one_part, expect_weighed_as_by_rows }
import ../rules/piece { Piece }
import ../rules/samples { sliced }
import ../rules/slices { Slices }

fn baked(recipe: Recipe) -> Level { recipe.bake() else panic("{recipe.title} doesn't bake") }

test "every recipe bakes, and the crowds grow" {
  expect recipes.map(recipe => baked(recipe).bearers.size) == [2, 2, 3, 2, 3, 3, 4, 4, 4, 5, 6, 7]
}

test "a shaky copy of the known cuts still wins" {
  var rng = random.new(1)
  for recipe in recipes {
    level = baked(recipe)
    for _ in 0..10 {
      shaky = level.solution.cuts.map(known => {
        Edge(known.from.toward(rng.float() * 7.0, 40.0), known.to.toward(rng.float() * 7.0, 40.0))
      })

      expect level.is_won_by(sliced(level.solution.whole, shaky))
    }
  }
}

test "a recipe is refused if its raisins overlap or stick out" {
  expect (Recipe { ..first_bite, raisins: [raisin(-200, -150, 0)] }).bake() is not none
  overlapping = [raisin(-200, -150, 0), raisin(-160, -150, 0)]
  expect (Recipe { ..first_bite, raisins: overlapping }).bake() is none
  expect (Recipe { ..first_bite, raisins: [raisin(-200, -230, 0)] }).bake() is none
}

fn any_corner(edit rng: random.Rng, piece: Piece) -> Point {
  ring = rng.choice(piece.rings()) else panic("the piece has no rim")
  rng.choice(ring.corners()) else panic("the ring has no corners")
}

// Strokes from corner to corner often graze a hole, the crust or an earlier cut.
test "however a crumb is hacked about, its pieces are whole, cover it once and can be weighed" {
  number = each(0..recipes.size)
  level = baked(recipes[number])
  var rng = random.new(number), slices = level.uncut()
  for _ in 0..25 {
    piece = slices.pieces[rng.below(slices.pieces.size)]
    path = Edge(any_corner(edit rng, piece), any_corner(edit rng, piece))
    slices = (Gesture { path }).applied_to(slices).slices
  }

  expect level.judge(slices).size > 10
  for piece in slices.pieces { expect_in_one_part(piece) }
  for x in -4400..4400 by 151 {
    for y in -3600..3600 by 151 {
      expected = if slices.whole.covers(Point(x, y)) { 1 } else { 0 }
      expect slices.pieces.count(piece => piece.covers(Point(x, y))) == expected
    }
  }
}

// Each stroke goes through a raisin or a hole, or close by one.
fn cut_through_fillings(recipe: Recipe, seed: Int) -> Slices {
  var rng = random.new(seed), slices = Slices(recipe.uncut())
  for filling in recipe.raisins + recipe.holes {
    through = filling.center.toward(7.0 * rng.float(), F64(rng.below(filling.long_radius + 50)))
    slices.cut(Edge(through, through.toward(7.0 * rng.float(), 3000.0)))
  }

  slices
}

type Page = Int where 0 <= it < recipes.size

test "pieces with parts of raisins and holes are weighed as the model says" (
  page: Page,
  seed: Int,
) {
  set_time_limit(120s)
  pieces = cut_through_fillings(recipes[page], seed).pieces
  expect_weighed_as_by_rows(pieces, recipes[page].raisins)
  for piece in pieces { expect_covered_as_by_rows(piece) }
}

fn corners_of(slices: Slices) -> Set<Point> {
  Set.of(slices.pieces.flat_map(piece => piece.rings()).flat_map(ring => ring.corners()))
}

// A head is well inside its piece, so such a cut never takes off a mere speck. It may step aside by
// 32 units, and rounding adds 2.
test "a cut over a bearer's head is always made, and where it's drawn" (page: Page, seed: Int) {
  set_time_limit(120s)
  level = baked(recipes[page])
  var rng = random.new(seed), slices = copy level.solution
  head = level.bearers[rng.below(level.bearers.size)]
  stroke = Edge(head, head.toward(7.0 * rng.float(), 260.0))
  expect slices.cut(stroke)
  made = slices.cuts[slices.cuts.size - 1]
  expect stroke.along(made.from) < 0 and stroke.along(made.to) > stroke.span()
  expect [made.from, made.to].all(end => stroke.side(end).abs() <= 34 * stroke.length())
  known = corners_of(level.solution)
  for corner in corners_of(slices) {
    expect known.has(corner) or made.squared_distance(corner) <= 2 * 2
  }
}

test "cuts that are made again from their aims give the very same pieces" (page: Page, seed: Int) {
  set_time_limit(120s)
  slices = cut_through_fillings(recipes[page], seed)
  again = Slices.aimed(slices.whole, slices.aims())
  expect again.pieces == slices.pieces and again.aims() == slices.aims()
}

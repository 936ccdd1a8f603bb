// Its third known cut stops at a hole that it only just touches, and a stroke along that hint
// slips past the hole, to the crust.
test "the oven throws out a crumb whose hints don't win, and makes another" {
  var rng = random.new(49_473)
  first = filled_recipe(edit rng)
  expect first.untried_level() is not none and first.bake() is none
  expect invent(49_473) == filled_recipe(edit rng)
}

test "the oven throws out even a fair crumb, if bare cuts along its hints don't win" {
  var rng = random.new(366_789)
  expect filled_recipe(edit rng).bake() is not none
  expect invent(366_789) == filled_recipe(edit rng)
}

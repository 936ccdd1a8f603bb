expect Help.hint.and_also(:dots) == :hint and Help.unaided.and_also(:dots) == :dots

test "a worse win doesn't replace a better one" {
  var best: BestStars<Int> = Map()
  raise_best(edit best, 4, 2)
  raise_best(edit best, 4, 1)
  expect best_for(best, 4) == 2 and best_for(best, 5) == 0
}

test "play resumes at the first gap" {
  var best: BestStars<Int> = Map()
  for number in [1, 2, 4] { raise_best(edit best, number, 1) }
  expect first_unsolved(best) == 3
}

expect Help.hint.and_also(:dots) == :hint and Help.unaided.and_also(:dots) == :dots

test "a worse win doesn't replace a better one" {
  var scores = Scores {}
  scores.record(4, 2)
  scores.record(4, 1)
  expect scores.stars(4) == 2 and scores.stars(5) == 0
}

test "play resumes at the first gap" {
  var scores = Scores {}
  for number in [1, 2, 4] { scores.record(number, 1) }
  expect scores.first_unsolved() == 3
}

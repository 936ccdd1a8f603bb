import ../rules/verdict { Fate }

fn verdict(fate: Fate, bearers: [Int], x: Int = 0, y: Int = 0) -> Verdict {
  Verdict { balance: Point(x, y), bearers, fate }
}

const spare = verdict(:left_over, [])
const good = verdict(:carried(0), [0])

fn unaided(verdicts: [Verdict]) -> Text { advice(verdicts, [], false) }

expect direction(Point(0, 0), Point(100, -10)) == "right"
expect direction(Point(0, 0), Point(-100, -90)) == "top left"
expect direction(Point(50, 50), Point(60, 400)) == "bottom"

test "advice names those who share, then counts spare pieces, and keeps quiet about balance" {
  expect unaided([spare, verdict(:shared, [0, 1, 3])])
    == "Pip, Bram and Moss are under the same piece."
  expect unaided([good, spare, spare]) == "2 pieces have nobody underneath."
  expect unaided([good, verdict(:tipped(1), [1])]) == unaided([good, verdict(:carried(1), [1])])
}

test "with the dots showing, advice says which way a piece leans" {
  bearers = [Point(0, 0), Point(500, 500)]
  expect advice([good, verdict(:tipped(1), [1], x: 500, y: 100)], bearers, true)
    == "Bram's piece leans to the top."
  expect advice([good], bearers, true) == "Every piece balances. Up they get!"
}

test "the headline counts who got home" {
  expect headline([good], 1) == "Every crumb is home!"
  expect headline([good, spare], 1) == "Some was left behind."
  expect headline([good, verdict(:shared, [1, 2])], 3) == "1 of 3 made it home."
  expect headline([verdict(:shared, [0, 1])], 2) == "Nobody made it home."
}

test "each mishap gets a sentence" {
  verdicts = [spare, good, verdict(:tipped(1), [1], x: 100, y: 500), verdict(:shared, [2, 3])]
  expect mishaps(verdicts, [Point(0, 0), Point(500, 500)]) == [
    "Bram's piece tipped to the left.",
    "Tilda and Moss squabbled over one piece.",
    "1 piece was left over.",
  ]
}

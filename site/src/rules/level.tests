import ./samples { circle, line, slab }

fn lopsided() -> Level {
  Level.from_cuts(slab(), [], [line(1000, 0, 1000, 2000)]) else panic("it isn't a level")
}

test "the bearers stand at the balance points of the known pieces" {
  expect lopsided().bearers == [Point(2500, 1000), Point(500, 1000)]
}

test "a cut near the known one wins, and one halfway between the bearers doesn't" {
  level = lopsided()
  expect level.is_won_by(level.cut([line(1300, 0, 1300, 2000)]))
  verdicts = level.judge(level.cut([line(1500, 0, 1500, 2000)]))
  expect verdicts.map(verdict => verdict.fate) == [:tipped(0), :tipped(1)]
}

test "trimming a piece into balance loses, since the trimming is left over" {
  level = lopsided()
  verdicts = level.judge(level.cut([line(1000, 0, 1000, 2000), line(3900, 0, 3900, 2000)]))
  expect verdicts.count(verdict => verdict.fate is :carried(_)) == 2
  expect not is_win(verdicts, 2)
}

test "there's no level if a known cut misses, or a piece balances over its hole" {
  expect Level.from_cuts(slab(), [], [line(5000, 0, 5000, 2000)]) is none
  expect Level.from_cuts(slab([circle(1000, 1000, 300)]), [], [line(2000, 0, 2000, 2000)]) is none
}

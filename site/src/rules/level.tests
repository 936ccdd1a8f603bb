import ./plane { Edge }
import ./samples { circle, line, slab, sliced }
import ./shapes { whole_piece }

fn from_cuts(crumb: Piece, cuts: [Edge]) -> Level? {
  Level.tried(try UntriedLevel.from_cuts(crumb, [], cuts.map(cut => Aim(cut))))
}

fn lopsided() -> Level {
  from_cuts(slab(), [line(1000, 0, 1000, 2000)]) else panic("it isn't a level")
}

test "the bearers stand at the balance points of the known pieces" {
  expect lopsided().bearers == [Point(2500, 1000), Point(500, 1000)]
}

test "a cut near the known one wins, and one halfway between the bearers doesn't" {
  level = lopsided()
  expect level.is_won_by(sliced(level.solution.whole, [line(1300, 0, 1300, 2000)]))
  verdicts = level.judge(sliced(level.solution.whole, [line(1500, 0, 1500, 2000)]))
  expect verdicts.map(verdict => verdict.fate) == [:tipped(0), :tipped(1)]
}

test "trimming a piece into balance loses, since the trimming is left over" {
  level = lopsided()
  verdicts = level.judge(sliced(level.solution.whole, [
    line(1000, 0, 1000, 2000), line(3900, 0, 3900, 2000),
  ]))
  expect verdicts.count(verdict => verdict.fate is :carried(_)) == 2
  expect not is_win(verdicts, 2)
}

test "there's no level if a known cut misses, or a piece balances over its hole" {
  expect from_cuts(slab(), [line(5000, 0, 5000, 2000)]) is none
  expect from_cuts(slab([circle(1000, 1000, 300)]), [line(2000, 0, 2000, 2000)]) is none
}

test "there's no level if a hint is so short that a stroke along it would only be a tap" {
  width = each(240, 260)
  strip = whole_piece([Point(0, 0), Point(4000, 0), Point(4000, width), Point(0, width)], [])
  cuts = [line(1000, 0, 1000, width)]
  expect UntriedLevel.from_cuts(strip, [], [Aim(cuts[0])]) is not none
  expect (from_cuts(strip, cuts) is none) == (width == 240)
}

import ../rules/gesture { drawn }
import ../rules/model { expect_in_one_part }
import ../rules/samples { sliced }

expect after(12) == 13 and after(last_number) == 1
expect time.Date.parse("2027-01-09").map(date => of_the_day(date)) == 20_270_109

test "a number always gives the same crumb, and the next gives another" {
  expect recipe(500) == recipe(500) and recipe(500).corners != recipe(501).corners
}

fn check_crumb(number: Number) {
  made = recipe(number)
  level = made.bake() else panic("the recipe doesn't bake")
  expect level.bearers.size is 2..=7
  for piece in [level.solution.whole] + level.solution.pieces { expect_in_one_part(piece) }

  // A hint shows these cuts, so they have to win when they're made again.
  expect level.is_won_by(sliced(level.solution.whole, level.solution.cuts))
  expect level.is_won_by(drawn(level.solution.whole, level.solution.cuts))
  expect level.is_won_by(
    drawn(level.solution.whole, level.solution.cuts.map(cut => cut.reversed()))
  )
  expect level.solution.whole.rim.corners()
    .all(corner => corner.x.abs() < 4550 and corner.y.abs() < 3750)
}

test "each early crumb fits the board, and is solved by its known cuts" {
  check_crumb(each(1..=40))
}

test "a crumb with any number fits the board, and is solved by its known cuts" (number: Number) {
  set_time_limit(120s)
  check_crumb(number)
}

// The known cuts of these graze the bite that an earlier one left of a hole.
test "the crumbs that once had a known piece in two parts are whole, and are solved" {
  check_crumb(each(4997, 6271, 7883, 8499))
}

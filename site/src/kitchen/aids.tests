import random
import ../levels/book
import ../levels/design { Shape }
import ./draft { random_change }

test "the largest piece is cut in two each time, and no other is touched" {
  var slices = copy Draft(each(0..book.recipes.size)).slices
  for count in 2..=7 {
    after = halved(slices) else panic("no cut was found")
    largest = slices.pieces.max_by(piece => area(piece))
    expect after.pieces.size == count
    expect slices.pieces.all(piece => after.pieces.has(piece) == (piece != largest))
    slices = after
  }
}

test "one cut through the largest piece makes any shape fair, and a first filling leaves it so" {
  plain = Draft(each(0..book.recipes.size))
  draft = plain.with_slices(halved(plain.slices) else panic("no cut was found"))
  expect draft.flaw() is none
  expect draft.with_fillings([placed(:raisin, draft) else panic("there's no room")]).flaw() is none
}

test "fillings are found room until there's none left" {
  set_time_limit(120s)
  kind = Kind.all[each(0..3)]
  var draft = Draft(each(0, 5, 10))
  while draft.fillings.size < 12 {
    filling = placed(kind, draft) else break
    draft = draft.with_fillings(draft.fillings + [filling])
  }

  if draft.fillings.size == 12 { return }
  for x in -4400..4400 by 70 {
    for y in -3600..3600 by 70 {
      spare =
        (Filling { kind, center: Point(x, y) }).spare_room(draft.slices.whole.rim, draft.fillings)
      expect spare < 0
    }
  }
}

test "whatever has been done to a draft, its largest piece can be cut in two" (
  shape: Shape,
  seed: Int,
) {
  set_time_limit(120s)
  var rng = random.new(seed), draft = Draft(shape)
  for _ in 0..12 {
    draft = random_change(edit rng, draft) catch _ { continue }
  }

  expect halved(draft.slices)?.pieces.size == draft.slices.pieces.size + 1
}

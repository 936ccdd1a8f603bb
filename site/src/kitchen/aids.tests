import random
import ../levels/book
import ../levels/design { Shape }
import ./loaf { random_change }

test "the largest piece is cut in two each time, and no other is touched" {
  var slices = copy Loaf(each(0..book.recipes.size)).slices
  for count in 2..=7 {
    after = halved(slices) else panic("no cut was found")
    largest = slices.pieces.max_by(piece => area(piece))
    expect after.pieces.size == count
    expect slices.pieces.all(piece => after.pieces.has(piece) == (piece != largest))
    slices = after
  }
}

test "one cut through the largest piece makes any shape fair, and a first filling leaves it so" {
  plain = Loaf(each(0..book.recipes.size))
  loaf = plain.with_slices(halved(plain.slices) else panic("no cut was found"))
  expect loaf.flaw() is none
  expect loaf.with_fillings([placed(:raisin, loaf) else panic("there's no room")]).flaw() is none
}

test "fillings are found room until there's none left" {
  set_time_limit(120s)
  kind = Kind.all[each(0..3)]
  var loaf = Loaf(each(0, 5, 10))
  while loaf.fillings.size < 12 {
    filling = placed(kind, loaf) else break
    loaf = loaf.with_fillings(loaf.fillings + [filling])
  }

  if loaf.fillings.size == 12 { return }
  for x in -4400..4400 by 70 {
    for y in -3600..3600 by 70 {
      spare =
        (Filling { kind, center: Point(x, y) }).spare_room(loaf.slices.whole.rim, loaf.fillings)
      expect spare < 0
    }
  }
}

test "whatever has been done to a loaf, its largest piece can be cut in two" (
  shape: Shape,
  seed: Int,
) {
  set_time_limit(120s)
  var rng = random.new(seed), loaf = Loaf(shape)
  for _ in 0..12 {
    loaf = random_change(edit rng, loaf) catch _ { continue }
  }

  expect halved(loaf.slices)?.pieces.size == loaf.slices.pieces.size + 1
}

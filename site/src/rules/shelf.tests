type Label = Int where 0 <= it < 16

test "the shelf has the last twelve different links, latest first" (opened: List<Label>) {
  var shelf = Shelf {}, expected = List<Text>()
  for label in opened { shelf.add("{label}") }
  for label in reverse opened {
    if expected.size < 12 and not expected.has("{label}") { expected.push("{label}") }
  }

  expect shelf.links == expected
}

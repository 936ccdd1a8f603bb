import ./examples { large_hole, raisin, small_hole }

fn fit_a_square(fillings: [Filling]) -> Bool {
  do_all_fit(fillings, Ring([Point(0, 0), Point(9000, 0), Point(9000, 9000), Point(0, 9000)]))
}

test "a filling has to be inside the rim, and 120 from it" {
  (kind, least) = each((Kind.raisin, 490), (Kind.small_hole, 570), (Kind.large_hole, 870))
  expect fit_a_square([Filling { kind, center: Point(4000, least) }])
  for y in [least - 1, 0, -least, -5000] {
    expect not fit_a_square([Filling { kind, center: Point(4000, y) }])
  }
}

// The raisins are one above the other, which is the way that they're narrow.
test "fillings have to be 120 apart, and a raisin counts as round" {
  expect fit_a_square([raisin(2000, 2000), raisin(2000, 2860)])
  expect not fit_a_square([raisin(2000, 2000), raisin(2000, 2859)])
  expect fit_a_square([large_hole(2000, 2000), raisin(6000, 6000), small_hole(3320, 2000)])
  expect not fit_a_square([large_hole(2000, 2000), raisin(6000, 6000), small_hole(3319, 2000)])
}

test tidied_name {
  "Nan's <b>Bun</b> & crusts 🍞" => "Nan's <b>Bun</b> & crusts 🍞"
  "  Two  words "                => "Two  words"
  "one\r\nline"                  => "oneline"
  " \u{a0}\u{200b}\t"            => ""
}

expect tidied_name("🍞".repeat(41)) == "🍞".repeat(40)

test "a tidied name stays as it is" (typed: Text) {
  expect tidied_name(tidied_name(typed)) == tidied_name(typed)
}

test "a design takes only its outline and its dough from the book" {
  made = (Design { shape: 3, fillings: [small_hole(0, 0), raisin(0, 2000)] }).recipe()
  expect made.title == "A Homemade Crumb" and made.dough == :golden and made.cuts.is_empty()
  expect made.uncut().rim == book.recipes[3].uncut().rim
  expect made.holes == [Oval { center: Point(0, 0), long_radius: 450, short_radius: 450 }]
  expect made.raisins == [Oval { center: Point(0, 2000), long_radius: 370, short_radius: 260 }]
}

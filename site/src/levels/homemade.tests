import random
import ../rules/gesture { drawn }
import ../rules/knife { Aim, farthest }
import ../rules/samples { anywhere, line }
import ./design { Filling, Kind, Shape }
import ./examples {
  bun_name, designed, large_hole, raisin, seven_places, six_strokes, small_hole, stand_at,
  twelve_raisins, upright_cut,
}
import ./seal { damaged }

fn bun() -> Design {
  designed([raisin(-2500, -900), large_hole(2400, -500)], [upright_cut], bun_name)
}

// If this has to change, then so have links that people have shared.
pub const bun_link =
  "diAQACAHY8fHwCiWB-DAGAAAB_9jSAAACACkuAAHY0gACKS05hbidzIDxiPkJ1bjwvYj4gJiBjcnVzdHMg8J-Nngb2d0b930"

test "a crumb keeps its link, and the link keeps its crumb" {
  crumb = Homemade.open(bun_link) else panic("it doesn't open")
  expect crumb.recipe.title == bun_name and crumb.bearers == [Point(1482, 154), Point(-1638, -174)]
  expect Homemade.bake(bun()) == crumb
}

// Its two cuts are in line, and graze the gingerbread man's neck. Tracing the first runs on past
// there, so the second hint lies over that cut.
test "a link whose hint parts a thin neck beside an earlier cut keeps its crumb" {
  link = "chAQoAAn_yCH__A3_8ZH_58XIIfwN8ZXnxf_xqf_nugASaf_XsfGp57oSbdew83f4d6c0"
  crumb = Homemade.open(link) else panic("it doesn't open")
  expect crumb.bearers == [Point(-2771, -1057), Point(-136, -2674), Point(210, 620)]
}

test "the largest crumb that there can be fits in a link" {
  crumb = Homemade.bake(designed(twelve_raisins, six_strokes, "🍞".repeat(40))) else panic("unfair")
  expect crumb.link.size <= 500 and stand_at(crumb.bearers, seven_places)
}

test "a link doesn't open once it's cut short, changed anywhere or given a full stop" {
  for link in damaged(bun_link) { expect Homemade.open(link) is none and link.to_int() is none }
}

fn opens(design: Design) -> Bool {
  Homemade.open(link_to(design) else panic("it's too large to write")) is not none
}

test "a well-formed link doesn't open if the kitchen wouldn't bake it" {
  expect opens(designed([small_hole(0, 1000)], [upright_cut]))
    and opens(designed([raisin(3000, 0)], [upright_cut]))
  expect not opens(designed([], []))
  expect not opens(designed([], six_strokes + [line(2300, 0, 4200, 0)]))
  expect not opens(designed(twelve_raisins + [raisin(-800, -500)], six_strokes))
  expect not opens(designed([large_hole(1700, 100)], [upright_cut]))
  expect not opens(designed([raisin(-1500, 0)], [upright_cut]))
  expect not opens(designed([raisin(3200, 0)], [upright_cut]))
  expect not opens(designed([raisin(-2500, -900), raisin(-1700, -900)], [upright_cut]))
  for name in ["a".repeat(41), " ", "Bun ", "two\nlines"] {
    expect not opens(Design { ..bun(), name })
  }

  cut = bun().cuts[0]
  for cuts in [
    [Aim(upright_cut)][..],
    [cut, cut][..],
    [Aim { ..cut, line: line(0, 0, 0, 0) }][..],
    [Aim { ..cut, line: line(0, -1_000_000, 0, 1_000_000) }][..],
  ] {
    expect not opens(Design { ..bun(), cuts })
  }
}

expect can_tell_apart([line(0, 0, 900, 0), line(900, 0, 1800, 0), line(0, 1, 900, 1)])
expect not can_tell_apart([line(0, 0, 900, 0), line(0, 0, 1000, 0)])

test "whoever wrote a link, it's turned away or else is won by its hints" (
  shape: Shape,
  seed: Int,
) {
  set_time_limit(120s)
  var rng = random.new(seed)
  fillings = List.filled_by(rng.below(3), _ => Filling {
    kind: Kind.all[rng.below(3)],
    center: anywhere(edit rng, 2200),
  })

  strokes =
    List.filled_by(rng.between(1, 3), _ => Edge(anywhere(edit rng, 3600), anywhere(edit rng, 3600)))
  var design = designed(fillings, strokes, shape: shape)
  for edit cut in design.cuts {
    if rng.chance(0.2) {
      cut.line.to = anywhere(edit rng, [1, 4000, farthest][rng.below(3)])
    }
  }

  crumb = Homemade.open(link_to(design) else panic("it's too large to write")) else return
  level = crumb.recipe.bake() else panic("the recipe doesn't bake")
  expect level.bearers == crumb.bearers
  expect level.is_won_by(drawn(level.solution.whole, level.solution.cuts))
}

test "bytes that were tampered with, and then sealed again, never panic" (seed: Int) {
  set_time_limit(120s)
  var rng = random.new(seed)
  honest =
    designed([large_hole(0, 0), raisin(2600, 1000)], [upright_cut, line(-4200, 0, -100, 0)], "a")
  var bytes = pack(honest) else panic("it's too large to write")
  for _ in 0..rng.between(1, 3) { bytes[rng.below(bytes.size)] = u8(rng.below(256)) }
  level = Homemade.open(seal(bytes))?.recipe.bake() else return
  expect level.is_won_by(drawn(level.solution.whole, level.solution.cuts))
}

// Makes up a recipe from a number. The same number always gives the same crumb.
import math { pi, tau }
import random { Rng }
import ../rules/balance { area, balance_point }
import ../rules/knife { Aim }
import ../rules/level { Level }
import ../rules/plane { Edge, Point, rounded }
import ../rules/shapes { Oval }
import ../rules/slices { Slices }
import ../rules/strokes { cuts_meant_by }
import ./recipe { Dough, Recipe }

const moods: List<Text> = [
  "Wobbly", "Stubborn", "Lopsided", "Midnight", "Forgotten", "Generous", "Crooked", "Sunday",
  "Runaway", "Humble", "Mighty", "Curious",
]

const bakes: List<Text> = [
  "Scone", "Teacake", "Bannock", "Crumpet", "Brioche", "Muffin", "Bun", "Biscuit", "Cob", "Stollen",
]

// There's at least this much bread between a hole and the outside.
const thinnest_wall = 120

pub fn invent(number: Int) -> Recipe {
  claim result.bake() is not none

  var rng = random.new(number)
  loop {
    recipe = filled_recipe(edit rng)
    if recipe.bake() is some(level) and is_won_by_bare_cuts(level) { return recipe }
  }
}

// This makes each cut that a hint means without any of a stroke's care, so a few fair crumbs fail
// it. It stays because it decides which crumb a number gets, and people have shared those.
fn is_won_by_bare_cuts(level: Level) -> Bool {
  var slices = level.uncut()
  for hint in level.solution.cuts {
    for cut in cuts_meant_by(slices, hint) { slices.cut(cut) }
  }

  level.is_won_by(slices)
}

fn filled_recipe(edit rng: Rng) -> Recipe {
  bearer_count = rng.between(3, 6)
  var recipe = plain_recipe(edit rng, bearer_count)
  while recipe.untried_level() is none { recipe = plain_recipe(edit rng, bearer_count) }

  // Each filling moves the bearers, and is only kept if they still have room.
  for _ in 0..16 {
    richer = with_filling(edit rng, recipe)
    if richer.untried_level() is not none { recipe = richer }
    if recipe.raisins.size + recipe.holes.size >= bearer_count + 2 { break }
  }

  recipe
}

fn plain_recipe(edit rng: Rng, bearer_count: Int) -> Recipe {
  var recipe = Recipe {
    title: "The {moods[rng.below(moods.size)]} {bakes[rng.below(bakes.size)]}",
    remark: "This one came straight from the oven. Send its address to a friend, and they'll get the very same crumb.",
    dough: Dough.all[rng.below(Dough.all.size)],
    corners: lumpy_corners(edit rng),
    cuts: [],
  }

  var slices = Slices(recipe.uncut())
  while slices.pieces.size < bearer_count { add_cut(edit rng, edit slices) }
  recipe.cuts = slices.cuts.map(cut => Aim(cut))
  recipe
}

fn lumpy_corners(edit rng: Rng) -> List<Point> {
  count = rng.between(8, 11)
  List.filled_by(count, i => {
    angle = tau * (F64(i) + 0.5 * rng.float()) / F64(count)
    reach = 0.74 + 0.26 * rng.float()
    rounded(4500.0 * reach * angle.cos(), 3700.0 * reach * angle.sin())
  })
}

// Cuts the largest piece well off its middle, so that halving the gap between two bearers won't do.
// It takes the shortest of a few such cuts, which keeps the pieces plump.
fn add_cut(edit rng: Rng, edit slices: Slices) {
  largest = slices.pieces.max_by(piece => area(piece)) else panic("there are no pieces")
  middle = balance_point(largest, []) else panic("a piece weighs nothing")
  offset = F64(area(largest)).sqrt() * 0.13
  var choices = List<Slices>()
  for _ in 0..3 {
    angle = tau * rng.float()
    through = middle.toward(angle, offset)
    var choice = slices
    if choice.cut(Edge(through, through.toward(angle + pi / 2.0, 300.0))) { choices.push(choice) }
  }

  slices = copy choices.min_by(choice => choice.cuts[slices.cuts.size].length()) else return
}

fn with_filling(edit rng: Rng, recipe: Recipe) -> Recipe {
  (angle, reach) = (tau * rng.float(), rng.float().sqrt())
  center = rounded(3500.0 * reach * angle.cos(), 2800.0 * reach * angle.sin())
  tilt = rng.below(180)
  var richer = recipe
  if rng.chance(0.55) {
    richer.raisins.push(Oval { center, long_radius: 370, short_radius: 260, tilt })
  } else {
    radius = rng.between(420, 760)
    if recipe.uncut().clearance(center) < radius + thinnest_wall { return recipe }
    richer.holes.push(Oval { center, long_radius: radius, short_radius: radius * 4 / 5, tilt })
  }

  richer
}

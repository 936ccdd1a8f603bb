import random
import ../rules/level { Level }
import ../rules/verdict { are_all_carried }

fn baked(recipe: Recipe) -> Level { recipe.bake() else panic("{recipe.title} doesn't bake") }

test "every recipe bakes, and the crowds grow" {
  expect recipes.map(recipe => baked(recipe).bearers.size) == [2, 2, 3, 2, 3, 3, 4, 4, 4, 5, 6, 7]
}

test "a shaky copy of the known cuts still wins" {
  var rng = random.new(1)
  for recipe in recipes {
    level = baked(recipe)
    for _ in 0..10 {
      shaky = level.solution.cuts.map(known => {
        Edge(known.from.toward(rng.float() * 7.0, 40.0), known.to.toward(rng.float() * 7.0, 40.0))
      })

      expect are_all_carried(level.judge(level.cut(shaky)))
    }
  }
}

test "a recipe is refused if its raisins overlap or stick out" {
  expect (Recipe { ..first_bite, raisins: [raisin(-200, -150, 0)] }).bake() is not none
  overlapping = [raisin(-200, -150, 0), raisin(-160, -150, 0)]
  expect (Recipe { ..first_bite, raisins: overlapping }).bake() is none
  expect (Recipe { ..first_bite, raisins: [raisin(-200, -230, 0)] }).bake() is none
}

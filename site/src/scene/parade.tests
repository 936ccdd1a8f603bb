import ../levels/book
import ../rules/verdict { Fate }

const bearer = Point(1000, 0)

fn pose_at(fate: Fate, balance: Point, seconds: F64) -> Pose {
  pose(Verdict { balance, bearers: [0], fate }, routes([bearer]), seconds)
}

test "every piece starts where it was cut" {
  fates: List<Fate> = [:carried(0), :tipped(0), :shared, :left_over]
  for fate in fates {
    start = pose_at(fate, Point(1000, 100), 0.0)
    expect start.shift == Point(0, 0) and start.sway == 0.0 and start.squash == 1.0
  }
}

test "a bad piece slides off toward its heavy side" {
  expect pose_at(:tipped(0), Point(1000, -300), home_time).shift == Point(0, -1150)
  expect pose_at(:tipped(0), Point(700, 400), home_time).shift == Point(-690, 920)
}

// The home is at x = 9200, and a lone bearer stops 4700 short of it.
test "only a good piece goes home" {
  expect pose_at(:carried(0), bearer, home_time).shift == Point(3500, 0)
  expect pose_at(:shared, bearer, home_time).shift == Point(0, 0)
  expect pose_at(:left_over, bearer, home_time).shift == Point(0, 0)
}

test "each home is on its owner's side of the crumb, and apart from the others" {
  for recipe in book.recipes {
    bearers = recipe.bake()?.bearers else panic("the recipe doesn't bake")
    spots = homes(bearers)
    for i, home in spots {
      expect home.x * bearers[i].x + home.y * bearers[i].y > 0
      expect spots[..i].all(other => other.distance(home) > 5000)
    }
  }
}

// Checks that what's weighed is what's shown, by weighing the picture itself.
import test_tabs { BrowserTab, css, open_tab }
import ../../rules/plane { rounded }
import ../../rules/samples { line }
import ../helpers/player { Player }
import ../helpers/screen { position }

with test_tabs

// The area of a path of straight lines, and that area times its middle's x and y.
fn weigh(tab: BrowserTab, selector: Str) -> (F64, F64, F64) {
  path = tab.attribute(css(selector), "d") else panic("it isn't a path")
  var area = 0.0, moment_x = 0.0, moment_y = 0.0
  for polygon in path.replace("M", "").split('Z') {
    numbers = polygon.words().list().filter_map(word => word.to_float())
    for i in 0..numbers.size by 2 {
      next = (i + 2) % numbers.size

      // This is the trapezoid between the side and the y axis.
      (x1, y1, x2, y2) = (numbers[i], numbers[i + 1], numbers[next], numbers[next + 1])
      area += (y2 - y1) * (x1 + x2) / 2.0
      moment_x += (y2 - y1) * (x1 * x1 + x1 * x2 + x2 * x2) / 6.0
      moment_y += (y2 - y1) * (2.0 * x1 * y1 + x1 * y2 + x2 * y1 + 2.0 * x2 * y2) / 6.0
    }
  }

  (area, moment_x, moment_y)
}

test "the dot is the balance point of the crumb, hole and raisins that are drawn" {
  tab = open_tab("/?crumb=4")
  tab.click("Balance dots")
  bread = weigh(tab, ".piece")
  one = weigh(tab, ".crust + .raisin")
  other = weigh(tab, "g + .raisin")
  weight = bread.0 + 7.0 * (one.0 + other.0)
  expected = rounded(
    (bread.1 + 7.0 * (one.1 + other.1)) / weight,
    (bread.2 + 7.0 * (one.2 + other.2)) / weight,
  )
  expect position(tab, ".marks .dot").distance(expected) <= 2
  expect expected.distance(rounded(bread.1 / bread.0, bread.2 / bread.0)) > 200
}

test "the pieces that are drawn add up to the crumb that was drawn" {
  player = Player.watching("/?crumb=9")
  tab = player.tab
  whole = weigh(tab, ".piece").0
  player.drag(line(-4400, -1500, 4400, 2000))
  player.drag(line(-200, -3600, 300, 0))
  expect tab.count(css(".piece")) == 3
  expect [0, 1, 2].sum(i => weigh(tab, "#load-{i} .piece").0) == whole
}

test "a hood is as wide as the circle that a piece has to balance in" {
  tab = open_tab("/")
  expect tab.attribute(css("#bearer-0 .hood"), "r") == "200"
}

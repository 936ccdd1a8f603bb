// A link holds only a number, and so do saved stars. So if a test here fails, crumbs that people
// have already shared or won have changed. Mend the change, and don't update what's expected.
import crc
import test_tabs { css, open_tab }
import ../page_tests/helpers/screen { position, title }
import ../rules/balance { raisin_outline }
import ../rules/plane { Point }
import ./catalog { Number }

// All that a player is shown of a crumb, including its hints.
fn portrait(number: Number) -> Text {
  recipe = catalog.recipe(number)
  level = recipe.bake() else panic("the recipe doesn't bake")
  shapes = level.solution.whole.rings().map(ring => ring.corners())
    + level.raisins.map(raisin => raisin_outline(raisin))
    + [level.bearers, level.solution.cuts.flat_map(cut => [cut.from, cut.to])]
  lines = shapes.map(points => points.map(point => "{point.x},{point.y}").join(" "))
  "{recipe.title}\n{recipe.dough.name}\n{lines.join("\n")}\n"
}

fn checksum(first: Number, last: Number) -> u32 {
  var sum: u32 = 0
  for number in first..=last { sum = crc.crc32(sum, portrait(number)) }
  sum
}

test checksum {
  1, 12                  => 17_474_954
  13, 13                 => 441_579_187
  14, 40                 => 1_825_307_328
  41, 70                 => 1_747_806_218
  4821, 4821             => 2_612_927_476
  4997, 4997             => 1_693_427_412
  366_789, 366_789       => 643_519_384
  20_270_101, 20_270_131 => 683_787_612
  99_999_999, 99_999_999 => 1_857_076_192
}

// The table is worked out by native code, and this by the page's JavaScript.
test "the link in the README still opens the crumb that it always did" with test_tabs {
  tab = open_tab("/?crumb=4821")
  expect title(tab) == ["The Generous Bannock"]
  expect [0, 1, 2, 3].map(i => position(tab, "#bearer-{i}"))
    == [Point(2240, 309), Point(-2455, -17), Point(-189, 1432), Point(-429, -1140)]
  expect tab.attribute(css(".piece"), "d").map(path => crc.crc32(0, path)) == 1_019_093_314
}

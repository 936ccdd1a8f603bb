// Playing a crumb that someone else has baked, the Homemade shelf, and copying a link.
import test_tabs { BrowserTab, css, open_tab, role }
import ../levels/examples {
  bun_name, large_hole, raisin, seven_places, six_strokes, stand_at, twelve_raisins, upright_cut,
  written,
}
import ../levels/homemade { Homemade, bun_link }
import ../panel/sharing { Copier }
import ../rules/plane { Point }
import ./helpers/player { Player, either_hand, open_after_wins }
import ./helpers/screen { bearers, best, is_told, news, piece_count }

with test_tabs

// Opens the pantry, and gives the name and the stars of each crumb on the Homemade shelf.
fn shelf(tab: BrowserTab) -> List<(Text, Int)> {
  tab.click("All crumbs")
  names = tab.texts(css(".homemade .jar bdi"))
  List.filled_by(
    names.size,
    i => (names[i], tab.count(css(".homemade .jar:nth-child({i + 1}) .lit"))),
  )
}

test "a homemade link opens its crumb uncut, with its name as plain text and no help" {
  tab = open_tab("/?crumb={bun_link}")
  expect tab.texts(css(".number")) == ["Homemade crumb"] and tab.texts(css("h2")) == [bun_name]
  expect bearers(tab) == [Point(1482, 154), Point(-1638, -174)] and piece_count(tab) == 1
  expect tab.count(css(".marks .dot, .hint, .demonstration, h2 b")) == 0
  expect tab.address() == "/?crumb={bun_link}" and not is_told(tab)
}

test "a homemade crumb is worth what its help allows, and then the first unsolved crumb is next" {
  set_time_limit(120s)
  (help, stars) = each(("Sound", 3), ("Balance dots", 2), ("Hint", 1))
  player = Player.at("/?crumb={bun_link}", either_hand())
  tab = player.tab
  player.press(help)
  player.drag(upright_cut)
  player.press("Stand up!")
  expect news(tab)[0] == "Every crumb is home!" and tab.count(css(".news .lit")) == stars
  player.press("Next crumb")
  expect tab.texts(css(".number")) == ["Crumb 1 of 12"] and best(tab) == 0
  tab.back()
  tab.reload()
  expect best(tab) == stars and tab.stored(:local, "scores") is none
  expect shelf(tab) == [(bun_name, stars)] and tab.texts(css(".total")) == ["0 of 36 stars"]
}

test "a homemade win leaves the stars of numbered crumbs and of other links alone" {
  player = Player.at("/?crumb={written([], [upright_cut], "One")}", :mouse)
  (tab, saved) = (player.tab, `{"best":[[1,2],[2,1],[4,3]]}`)
  tab.store(:local, "scores", saved)
  player.drag(upright_cut)
  player.press("Stand up!")
  player.press("Next crumb")
  expect tab.texts(css(".number")) == ["Crumb 3 of 12"] and tab.stored(:local, "scores") == saved
  tab.visit("/?crumb={written([], [upright_cut], "Two")}")
  expect tab.texts(css("h2")) == ["Two"] and best(tab) == 0
}

test "the largest crumb is won by following its hints, and its name fits a phone" {
  set_time_limit(120s)
  link = written(twelve_raisins, six_strokes, each("🍞", "W").repeat(40))
  player = Player.at("/?crumb={link}", either_hand())
  expect stand_at(bearers(player.tab), seven_places)
  expect not player.tab.overflows_horizontally(css("html, .heading"))
  for hint in Homemade.open(link)?.recipe.cuts else [] {
    player.press("Hint")
    player.drag(hint.stretch)
  }

  expect player.tab.is_disabled("Hint")
  player.press("Stand up!")
  expect news(player.tab)[0] == "Every crumb is home!" and shelf(player.tab).size == 1
  expect not player.tab.overflows_horizontally(css(".pantry, .jar"))
}

// levels/homemade.tests tries every other way of damaging it.
test "a damaged link, or one that the kitchen wouldn't bake, opens the first crumb and says so" {
  link = each(
    bun_link[..1].text(),
    bun_link[..bun_link.size - 1].text(),
    "7{bun_link[1..]}",
    bun_link.replace("AQ", "AR"),
    "{bun_link}.",
    "{bun_link}%F0%9F%8D%9E",
    bun_link.repeat(100),
    written([large_hole(1700, 100)], [upright_cut]),
    written(twelve_raisins + [raisin(-800, -500)], six_strokes),
  )
  tab = open_after_wins(0, "/?crumb={link}")
  expect tab.texts(css(".number")) == ["Crumb 1 of 12"] and is_told(tab)
  expect shelf(tab).is_empty()
}

fn loaf(number: Int) -> Text { "/?crumb={written([], [upright_cut], "Loaf {number}")}" }

test "the shelf has the last twelve links, and stars outlast it" {
  set_time_limit(120s)
  player = Player.at("/?crumb={bun_link}", :mouse)
  tab = player.tab
  tab.store(:local, "scores", `{"best":[[1,2]]}`)
  player.drag(upright_cut)
  player.press("Stand up!")
  for number in 1..=12 { tab.visit(loaf(number)) }
  loaves = List.filled_by(12, i => ("Loaf {12 - i}", 0))
  expect shelf(tab) == loaves
  tab.visit("/?crumb={bun_link}")
  expect shelf(tab) == [(bun_name.text(), 3)] + loaves[..11]
  expect tab.texts(css(".total")) == ["2 of 36 stars"]

  // A crumb that's taken from the shelf goes back at its head.
  tab.click(css(".homemade .jar:nth-child(3)"))
  expect tab.address() == loaf(11) and tab.texts(css("h2")) == ["Loaf 11"]
  expect shelf(tab)[..4].map(jar => jar.0) == ["Loaf 11", bun_name, "Loaf 12", "Loaf 10"]
  expect tab.texts(css(".jar[aria-current] bdi")) == ["Loaf 11"]
  for box in tab.bounding_boxes(css(".total, .jar[aria-current]")) {
    expect box.y >= 0.0 and box.y + box.height <= 800.0
  }
}

test "two tabs share the shelf, and neither loses the other's win" {
  players = [Player.at(loaf(1), :mouse), Player.at(loaf(2), :mouse)]
  players[0].press("Hint")
  for player in players { player.drag(upright_cut) }
  for player in players { player.press("Stand up!") }
  for player in players { expect shelf(player.tab) == [("Loaf 2", 3), ("Loaf 1", 1)] }
}

test "the shelf passes over anything that was saved there and isn't a link" {
  tab = open_tab("/")
  tab.store(:local, "homemade-shelf", `{"links":["","7","` + bun_link + `"]}`)
  expect shelf(tab) == [(bun_name.text(), 0)]
}

test "Copy link copies the whole address and says so, and a numbered crumb hasn't got it" {
  tab = open_tab("/?from=pip&crumb={bun_link}#top")
  tab.click("Copy link")
  copied = tab.copied() else panic("nothing was copied")
  expect copied.starts_with("http") and copied.ends_with("/?crumb={bun_link}")
  expect tab.is_visible("Link copied. Send it to a friend!") and not tab.is_visible(role(:dialog))
  tab.visit("/?crumb=4")
  expect not tab.is_visible("Copy link")
}

type RefusingCopier {}

RefusingCopier is Copier {
  fn write(self, text: Str) -> Copier.write { :refused }
}

test "if the browser won't copy the link, it's shown" with Copier = RefusingCopier {} {
  tab = open_tab("/?crumb={bun_link}")
  tab.click("Copy link")
  field = css("dialog textarea")
  expect tab.value(field).starts_with("http") and tab.value(field).ends_with("/?crumb={bun_link}")
  expect tab.is_focused(field) and not tab.has_text(css("body"), "Link copied")
  tab.click("Done")
  expect not tab.is_visible(role(:dialog))
}

// Standing up, and what comes of it. In the first crumb, Pip is on the right and Bram on the left.
import test_tabs { BrowserTab, css, wait }
import ../../levels/examples { known_cuts }
import ../../rules/samples { line }
import ../helpers/player { Player }
import ../helpers/screen { news, piece_count, position, worth }

with test_tabs

const good_cut = line(1900, -3000, 700, 3000)
const too_far_left = line(0, -3000, -1200, 3000)

test "balanced pieces are carried to their bearers' homes" {
  player = Player.watching("/")
  tab = player.tab
  expect news(tab) == ["Pip and Bram are under the same piece."]
  player.drag(good_cut)
  expect news(tab) == ["Every piece balances. Up they get!"]
  player.watch_lift()
  expect news(tab) == ["Every crumb is home!", "Three stars, for needing no help."]
  expect tab.count(css(".home.fed")) == 2 and tab.count(css("[data-mood=happy]")) == 2
  expect position(tab, "#bearer-0").x > 5000 and position(tab, "#bearer-1").x < -5000
  expect position(tab, "#load-0") == position(tab, "#bearer-0")
}

test "bad pieces tip toward their heavy side, and their bearers stay put" {
  player = Player.watching("/")
  tab = player.tab
  pip = position(tab, "#bearer-0")
  player.drag(too_far_left)
  player.watch_lift()
  expect news(tab) == [
    "Nobody made it home.",
    "Pip's piece tipped to the left.",
    "Bram's piece tipped to the left.",
  ]
  expect position(tab, "#bearer-0") == pip and position(tab, "#load-0").x < pip.x - 1000
  expect tab.count(css(".home.fed")) == 0 and tab.count(css("[data-mood=dazed]")) == 2
}

// The first cut is the known one, which gives Bram the thin end. The second is far too low.
test "a good piece goes home even though others tip" {
  player = Player.watching("/?crumb=5")
  tab = player.tab
  (pip, bram) = (position(tab, "#bearer-0"), position(tab, "#bearer-1"))
  player.drag(line(-200, -1600, 700, 2400))
  player.drag(line(900, 420, 3800, 1400))
  player.watch_lift()
  expect news(tab)[0] == "1 of 3 made it home." and tab.count(css(".home.fed")) == 1
  expect position(tab, "#bearer-0") == pip and position(tab, "#bearer-1").x < bram.x - 3000
}

test "an uncut crumb goes nowhere" {
  player = Player.watching("/")
  tab = player.tab
  player.watch_lift()
  expect news(tab) == ["Nobody made it home.", "Pip and Bram squabbled over one piece."]
}

test "a scrap that's left over spoils a lift in which everyone gets home" {
  player = Player.watching("/")
  tab = player.tab
  player.drag(good_cut)
  player.drag(line(-3250, -2000, -3150, 2000))
  expect news(tab) == ["1 piece has nobody underneath."]
  player.watch_lift()
  expect news(tab) == ["Some was left behind.", "1 piece was left over."]
}

test "nothing can be cut or rushed while the bearers are standing" {
  player = Player.watching("/")
  tab = player.tab
  player.drag(too_far_left)
  tab.double_click("Stand up!")
  player.drag(line(-4000, 900, 4000, 900))
  expect news(tab) == ["Heave…"] and piece_count(tab) == 2
  tab.set_frame_rate(5)
  wait(2500ms)
  tab.click("Back to cutting")
  expect piece_count(tab) == 2 and tab.count(css(".grip")) == 3
}

test "a press on the board after a loss goes back to cutting, and cuts nothing" {
  player = Player.watching("/")
  tab = player.tab
  player.watch_lift()
  player.drag(good_cut)
  expect piece_count(tab) == 1 and tab.is_visible("Stand up!")
}

test "with reduced motion, the outcome is shown at once" {
  player = Player.watching("/")
  tab = player.tab
  tab.set_reduced_motion(true)
  player.drag(good_cut)
  tab.click("Stand up!")
  expect news(tab) == ["Every crumb is home!", "Three stars, for needing no help."]
    and tab.count(css(".home.fed")) == 2
}

test "with reduced motion, a double click on Stand up! doesn't skip past the win" {
  player = Player.watching("/?crumb=5")
  tab = player.tab
  tab.resize(1280, 800)
  tab.set_reduced_motion(true)
  for cut in known_cuts(5) { player.drag(cut) }
  tab.double_click("Stand up!")
  expect news(tab) == ["Every crumb is home!", "Three stars, for needing no help."]
}

// The buttons shift as the words above them change, so what the second click lands on depends on
// how far down the first one was. This waits until any lift is over.
fn double_click(tab: BrowserTab, button: Str, depth: F64) {
  box = tab.bounding_box(button)
  tab.point_at(button, box.width / 2.0, box.height * depth)
  tab.double_click(button)
  wait(5s)
}

test "a double click on any button that leads on takes just one step" {
  set_time_limit(120s)
  (is_still, depth) = (each(true, false), each(0.1, 0.9))
  player = Player.watching("/?crumb=5")
  tab = player.tab
  tab.resize(1280, 800)
  tab.set_frame_rate(5)
  tab.set_reduced_motion(is_still)
  double_click(tab, "Stand up!", depth)
  expect news(tab)[0] == "Nobody made it home."
  double_click(tab, "Back to cutting", depth)
  expect news(tab) == ["Pip, Bram and Tilda are under the same piece."]
  for (button, place) in [("Play this one again", 5), ("Next crumb", 6)] {
    for cut in known_cuts(5) { player.drag(cut) }
    double_click(tab, "Stand up!", depth)
    expect news(tab) == ["Every crumb is home!", "Three stars, for needing no help."]
    double_click(tab, button, depth)
    expect news(tab) == ["Pip, Bram and Tilda are under the same piece."]
    expect tab.texts(css(".number")) == ["Crumb {place} of 12"]
    expect worth(tab) == 3
  }
}

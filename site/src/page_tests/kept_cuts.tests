// Coming back to a crumb that was left unfinished, even if another tab has changed it or the
// browser's storage has gone wrong.
import test_tabs { BrowserTab, css }
import ../levels/examples { toast_cut, upright_cut, written }
import ../rules/samples { line }
import ./helpers/player { Player, either_hand, open_after_wins }
import ./helpers/screen { best, knob_count, news, outlines, piece_count, worth }

with test_tabs

fn has_no_steps(tab: BrowserTab) -> Bool { tab.is_disabled("Undo") and tab.is_disabled("Redo") }

test "a reload keeps the cuts but not the steps, and a win forgets them" {
  set_time_limit(120s)
  player = Player(either_hand(), 3)
  tab = player.tab
  player.drag(line(238, -2876, -336, 2859))
  left = outlines(tab)
  tab.reload()
  expect left.size == 2 and outlines(tab) == left
  expect news(tab) == ["Pip and Tilda are under the same piece."]
  expect not tab.is_disabled("Clear") and has_no_steps(tab)
  player.drag(line(-51, 13, 3590, -923))
  player.press("Undo")
  expect outlines(tab) == left and tab.is_disabled("Undo")
  player.press("Redo")
  player.press("Stand up!")
  expect news(tab) == ["Every crumb is home!", "Three stars, for needing no help."]
  tab.reload()
  expect piece_count(tab) == 1 and best(tab) == 3
}

test "cuts come back without a missed lift's marks, and are adjusted as before" {
  set_time_limit(120s)
  player = Player(either_hand(), 5)
  tab = player.tab
  player.drag(line(-227, -1718, 756, 2650))
  player.drag(line(322, 725, 3949, -448))
  player.tap(20, -620)
  player.drag(line(265, 466, -535, 466))
  player.press("Stand up!")
  expect news(tab)[0] == "Nobody made it home."
  judged = outlines(tab)
  tab.reload()
  expect judged.size == 3 and outlines(tab) == judged and tab.is_visible("Stand up!")
  expect knob_count(tab) == 0 and tab.count(css(".board .dot")) == 0
  player.tap(-780, -620)
  player.drag(line(-535, 466, 265, 466))
  player.press("Stand up!")
  expect news(tab)[0] == "Every crumb is home!"
}

test "each crumb has its own cuts, by the pantry, by Back and by a link" {
  set_time_limit(120s)
  player = Player(either_hand(), 12)
  tab = player.tab
  player.drag(line(-4381, 215, 4303, -509))
  player.drag(line(-1462, -3188, -2105, 25))
  loaf = outlines(tab)
  player.choose(4)
  expect tab.texts(css("h2")) == ["Cold Toast"] and piece_count(tab) == 1
  player.drag(upright_cut)
  toast = outlines(tab)
  tab.back()
  expect loaf.size == 3 and outlines(tab) == loaf and has_no_steps(tab)
  tab.visit("/?crumb=4821")
  expect piece_count(tab) == 1
  tab.visit("/?crumb=4")
  expect toast.size == 2 and outlines(tab) == toast
  player.choose(12)
  expect outlines(tab) == loaf
}

test "a crumb has its cuts when it's come to by Next crumb, or by another address" {
  player = Player(:mouse, 1)
  tab = player.tab
  player.drag(upright_cut)
  first = outlines(tab)
  tab.visit(each("/", "/?crumb=001", "/?crumb=cake"))
  expect first.size == 2 and outlines(tab) == first
  tab.visit("/?crumb=5")
  player.drag(upright_cut)
  fifth = outlines(tab)
  player.choose(4)
  player.drag(toast_cut)
  player.press("Stand up!")
  player.press("Next crumb")
  expect fifth.size == 2 and outlines(tab) == fifth
}

test "nothing is kept of a cut that's undone, cleared, not let go or won with" {
  set_time_limit(120s)
  player = Player(either_hand(), 4)
  tab = player.tab
  for button in ["Undo", "Clear"] {
    player.drag(upright_cut)
    player.press(button)
    tab.reload()
    expect piece_count(tab) == 1
  }

  player.begin_drag(upright_cut)
  expect piece_count(tab) == 2
  tab.reload()
  player.let_go()
  expect piece_count(tab) == 1
  player.drag(toast_cut)
  tab.set_reduced_motion(false)
  player.press("Stand up!")
  expect news(tab) == ["Heave…"]
  tab.reload()
  expect piece_count(tab) == 1 and best(tab) == 3
}

test "each change by keyboard is kept at once, even while the key is still held" {
  tab = Player(:mouse, 5).tab
  for _ in 0..2 { tab.press("c") }
  before = outlines(tab)
  key = each("left", "delete", "control+z")
  if key == "left" { tab.key_down(key) } else { tab.press(key) }
  left = outlines(tab)
  tab.reload()
  expect left != before and left.size > 1 and outlines(tab) == left
}

test "a homemade crumb's cuts belong to its link, and Bake forgets them" {
  set_time_limit(120s)
  player = Player.in_kitchen(:mouse)
  tab = player.tab
  player.drag(upright_cut)
  player.press("Bake")
  player.drag(line(800, -3400, 800, 3400))
  second = Player.at(tab.address(), :mouse).tab
  expect piece_count(second) == 2 and outlines(second) == outlines(tab)
  for other in ["1", written([], [upright_cut], "Another")] {
    second.visit("/?crumb={other}")
    expect piece_count(second) == 1
  }

  tab.back()
  player.press("Bake")
  expect piece_count(tab) == 1
  tab.reload()
  expect piece_count(tab) == 1 and tab.texts(css("h2")) == ["A Homemade Crumb"]
}

test "the twenty-first crumb to be cut pushes out the first, even if that's been looked at" {
  set_time_limit(180s)
  player = Player(:mouse, 101)
  tab = player.tab
  var left = Map<Int, List<Text?>>()
  for number in 101..=121 {
    if number == 121 {
      tab.visit("/?crumb=101")
      expect outlines(tab) == left[101]
      player.tap(0, 0)
      player.press("Stand up!")
      tab.visit("/?crumb=122")
    }

    tab.visit("/?crumb={number}")
    player.drag(upright_cut)
    left[number] = outlines(tab)
  }

  for number, pieces in left {
    tab.visit("/?crumb={number}")
    expect pieces.size > 1
    expect if number == 101 { piece_count(tab) == 1 } else { outlines(tab) == pieces }
  }
}

test "cuts come back with what their help cost, whether that was had before or after them" {
  set_time_limit(120s)
  (help, stars) = each(("Balance dots", 2), ("Hint", 1))
  is_help_first = each(true, false)
  player = Player(:mouse, 4)
  tab = player.tab
  if is_help_first { player.press(help) }
  player.drag(toast_cut)
  if not is_help_first { player.press(help) }
  tab.reload()
  expect piece_count(tab) == 2 and worth(tab) == stars
  expect tab.count(css(".board .dot, .hint")) == 0 and not tab.is_checked("Balance dots")
  player.press(help)
  expect tab.count(css(".board .dot, .hint")) > 0 and worth(tab) == stars
  player.choose(5)
  expect worth(tab) == 3
  tab.back()
  player.press("Stand up!")
  expect tab.stored(:local, "scores") == "\{\"best\":[[4,{stars}]]}"
  player.press("Play this one again")
  expect piece_count(tab) == 1 and worth(tab) == 3
}

test "a crumb that's left uncut starts afresh, but Clear and Undo give no star back" {
  player = Player(:mouse, 4)
  tab = player.tab
  player.press("Hint")
  player.drag(toast_cut)
  tab.reload()
  for button in ["Clear", "Undo"] { player.press(button) }
  tab.reload()
  expect piece_count(tab) == 2 and worth(tab) == 1
  player.press("Clear")
  tab.reload()
  expect piece_count(tab) == 1 and worth(tab) == 3
}

test "with one crumb in two tabs, the latest change is kept, and neither board changes" {
  (first, second) = (Player(:mouse, 4), Player(:mouse, 4))
  first.drag(upright_cut)
  upright = outlines(first.tab)
  expect upright.size == 2 and piece_count(second.tab) == 1
  second.drag(toast_cut)
  slanted = outlines(second.tab)
  expect slanted.size == 2 and slanted != upright and outlines(first.tab) == upright

  // None of these changes a cut.
  first.tap(0, 0)
  first.drag(line(-4000, -3700, 4000, -3700))
  for button in ["Hint", "Stand up!"] { first.press(button) }
  first.tab.reload()
  expect outlines(first.tab) == slanted and worth(first.tab) == 3
}

test "a win in one tab leaves the other's board, and two crumbs in two tabs are both kept" {
  players = [Player(:mouse, 4), Player(:mouse, 4), Player(:mouse, 5)]
  for i, cut in [toast_cut, upright_cut, upright_cut] { players[i].drag(cut) }
  players[0].press("Stand up!")
  expect piece_count(players[1].tab) == 2
  for player in players { player.tab.reload() }
  expect players.map(player => piece_count(player.tab)) == [1, 1, 2]
}

test "a tab that was asleep during another's change still opens the crumb with it" {
  player = Player(:mouse, 4)
  tab = player.tab
  player.drag(upright_cut)
  (upright, saved) = (outlines(tab), tab.stored(:local, "cuts"))
  player.drag(toast_cut)
  player.choose(5)
  tab.hide()
  tab.store(:local, "cuts", saved, is_heard: false)
  tab.show()
  tab.back()
  expect outlines(tab) == upright
}

test "a tab that began in the kitchen opens a crumb with the cuts that another has kept since" {
  (baker, player) = (Player.at("/?kitchen", :mouse), Player(:mouse, 1))
  player.drag(upright_cut)
  baker.choose(1)
  expect piece_count(baker.tab) == 2 and outlines(baker.tab) == outlines(player.tab)
}

test "if what was kept is nonsense, the crumb opens uncut with no complaint, and stars remain" {
  set_time_limit(120s)
  player = Player { tab: open_after_wins(2, "/?crumb=4"), hand: :mouse }
  tab = player.tab
  tab.set_reduced_motion(true)
  uncut = tab.screen()
  player.drag(upright_cut)
  upright = outlines(tab)
  saved = tab.stored(:local, "cuts") else panic("nothing was kept")
  for nonsense in [
    "nonsense",
    "[]",
    saved[..saved.size - 1].text(),
    saved.replace(`"x":0`, `"x":400`),
    saved.replace(`"x":0`, `"x":1000000`),
    saved.replace(`"x":0`, `"x":1e99`),
  ] {
    tab.store(:local, "cuts", nonsense)
    tab.reload()
    expect tab.screen() == uncut
  }

  tab.store(:local, "cuts", "nonsense")
  tab.reload()
  player.drag(upright_cut)
  tab.reload()
  expect outlines(tab) == upright
  tab.click("Clear")
  player.drag(toast_cut)
  tab.click("Stand up!")
  expect news(tab)[0] == "Every crumb is home!"
  expect tab.stored(:local, "scores") == `{"best":[[1,3],[2,3],[4,3]]}`
}

test "a change that the browser won't keep never brings back what was kept before it" {
  set_time_limit(120s)
  player = Player(:mouse, 4)
  tab = player.tab
  player.drag(toast_cut)
  tab.set_storage_full(true)
  button = each(none, some("Hint"), some("Clear"), some("Stand up!"))
  if button is some(label) { player.press(label) } else { player.drag(upright_cut) }
  tab.reload()
  expect piece_count(tab) == 1
}

test "while the browser is full, cutting goes on with no complaint, and is kept once there's room" {
  (player, usual) = (Player(:mouse, 4), Player.at("/?crumb=4", :mouse, browser: "another"))
  player.tab.set_storage_full(true)
  for cutter in [player, usual] { cutter.drag(upright_cut) }
  expect player.tab.screen() == usual.tab.screen()
  player.tab.set_storage_full(false)
  for cutter in [player, usual] { cutter.drag(toast_cut) }
  player.tab.reload()
  expect piece_count(player.tab) == 4 and outlines(player.tab) == outlines(usual.tab)
}

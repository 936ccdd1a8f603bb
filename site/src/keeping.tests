// Kept cuts, when another tab changes them or the browser's storage goes wrong.
import test_tabs
import ./levels/examples { toast_cut, upright_cut }
import ./page_tests/helpers/player { Player, open_after_wins }
import ./page_tests/helpers/screen { news, outlines, piece_count, worth }
import ./rules/samples { line }

with test_tabs

test "with one crumb in two tabs, the latest change is kept, and neither board changes" {
  (first, second) = (Player(:mouse, 4), Player(:mouse, 4))
  first.drag(upright_cut)
  upright = outlines(first.tab)
  expect upright.size == 2 and piece_count(second.tab) == 1
  second.drag(toast_cut)
  slanted = outlines(second.tab)
  expect slanted.size == 2 and slanted != upright and outlines(first.tab) == upright

  // None of these changes a cut.
  first.tap(0, 0)
  first.drag(line(-4000, -3700, 4000, -3700))
  for button in ["Hint", "Stand up!"] { first.press(button) }
  first.tab.reload()
  expect outlines(first.tab) == slanted and worth(first.tab) == 3
}

test "a win in one tab leaves the other's board, and two crumbs in two tabs are both kept" {
  players = [Player(:mouse, 4), Player(:mouse, 4), Player(:mouse, 5)]
  for i, cut in [toast_cut, upright_cut, upright_cut] { players[i].drag(cut) }
  players[0].press("Stand up!")
  expect piece_count(players[1].tab) == 2
  for player in players { player.tab.reload() }
  expect players.map(player => piece_count(player.tab)) == [1, 1, 2]
}

test "once it's won, the pantry opens a crumb with another tab's cuts, but Play again doesn't" {
  (first, second) = (Player(:mouse, 4), Player(:mouse, 4))
  first.drag(toast_cut)
  first.press("Stand up!")
  second.drag(upright_cut)
  is_chosen = each(true, false)
  if is_chosen { first.choose(4) } else { first.press("Play this one again") }
  expect piece_count(first.tab) == if is_chosen { 2 } else { 1 }
}

test "a tab that was asleep during another's change still opens the crumb with it" {
  player = Player(:mouse, 4)
  tab = player.tab
  player.drag(upright_cut)
  (upright, saved) = (outlines(tab), tab.stored(:local, "cuts"))
  player.drag(toast_cut)
  player.choose(5)
  tab.hide()
  tab.store(:local, "cuts", saved, is_heard: false)
  tab.show()
  tab.back()
  expect outlines(tab) == upright
}

test "so does a tab that began in the kitchen, with no crumb on show" {
  (baker, player) = (Player.at("/?kitchen", :mouse), Player(:mouse, 1))
  player.drag(upright_cut)
  baker.choose(1)
  expect piece_count(baker.tab) == 2 and outlines(baker.tab) == outlines(player.tab)
}

test "if what was kept is nonsense, the crumb opens uncut with no complaint, and stars remain" {
  set_time_limit(120s)
  player = Player { tab: open_after_wins(2, "/?crumb=4"), hand: :mouse }
  tab = player.tab
  tab.set_reduced_motion(true)
  uncut = tab.screen()
  player.drag(upright_cut)
  upright = outlines(tab)
  saved = tab.stored(:local, "cuts") else panic("nothing was kept")
  for nonsense in [
    "nonsense",
    "[]",
    saved[..saved.size - 1].text(),
    saved.replace(`"x":0`, `"x":400`),
    saved.replace(`"x":0`, `"x":1000000`),
    saved.replace(`"x":0`, `"x":1e99`),
  ] {
    tab.store(:local, "cuts", nonsense)
    tab.reload()
    expect tab.screen() == uncut
  }

  tab.store(:local, "cuts", "nonsense")
  tab.reload()
  player.drag(upright_cut)
  tab.reload()
  expect outlines(tab) == upright
  tab.click("Clear")
  player.drag(toast_cut)
  tab.click("Stand up!")
  expect news(tab)[0] == "Every crumb is home!"
  expect tab.stored(:local, "scores") == `{"best":[[1,3],[2,3],[4,3]]}`
}

test "a change that the browser won't keep never brings back what was kept before it" {
  set_time_limit(120s)
  player = Player(:mouse, 4)
  tab = player.tab
  player.drag(toast_cut)
  tab.set_storage_full(true)
  button = each(none, some("Hint"), some("Clear"), some("Stand up!"))
  if button is some(label) { player.press(label) } else { player.drag(upright_cut) }
  tab.reload()
  expect piece_count(tab) == 1
}

test "while the browser is full, cutting goes on with no complaint, and is kept once there's room" {
  (player, usual) = (Player(:mouse, 4), Player.at("/?crumb=4", :mouse, browser: "another"))
  player.tab.set_storage_full(true)
  for cutter in [player, usual] { cutter.drag(upright_cut) }
  expect player.tab.screen() == usual.tab.screen()
  player.tab.set_storage_full(false)
  for cutter in [player, usual] { cutter.drag(toast_cut) }
  player.tab.reload()
  expect piece_count(player.tab) == 4 and outlines(player.tab) == outlines(usual.tab)
}

test "Back from one address to another of the same crumb opens it as a reload would" {
  player = Player.at("/", :mouse)
  player.drag(upright_cut)
  player.choose(1)
  other = Player(:mouse, 1)
  other.drag(toast_cut)
  player.press("Stand up!")
  player.tab.back()
  expect piece_count(other.tab) == 4 and outlines(player.tab) == outlines(other.tab)
  expect player.tab.is_disabled("Undo") and player.tab.is_visible("Stand up!")
}

test "Back from the kitchen finds the crumb as it was, unless another tab has kept more since" {
  set_time_limit(120s)
  (change, pieces, stars) = each(("none", 2, 3), ("cut", 4, 3), ("hint", 2, 1))
  player = Player(:mouse, 4)
  player.drag(upright_cut)
  player.go_to_kitchen()
  other = Player(:mouse, 4)
  if change == "cut" { other.drag(toast_cut) }
  if change == "hint" { other.press("Hint") }
  player.tab.back()
  expect piece_count(player.tab) == pieces and worth(player.tab) == stars
  expect player.tab.is_disabled("Undo") == (change != "none")
}

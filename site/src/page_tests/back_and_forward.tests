// Which crumb Back and Forward return to, and how it stands. test/going_back.mjs tries the same
// with a page that the browser had put to sleep.
import random
import test_tabs { css }
import ../levels/examples { toast_cut, upright_cut }
import ../rules/samples { line }
import ./helpers/player { Hand, Player, either_hand, open_after_wins, store_wins }
import ./helpers/screen { cuts, is_told, news, outlines, piece_count, title, worth }

with test_tabs

// The address names no crumb, so this is First Bite.
fn after_first_win(hand: Hand) -> Player {
  player = Player.at("/", hand)
  player.drag(line(1700, -2000, 900, 2000))
  player.press("Stand up!")
  player
}

test "Back from the next crumb returns to the one that was won at the bare address" {
  set_time_limit(120s)
  player = after_first_win(either_hand())
  player.press("Next crumb")
  if each(false, true) { player.tab.reload() }
  player.tab.back()
  expect title(player.tab) == ["First Bite"] and piece_count(player.tab) == 1
  player.tab.forward()
  expect title(player.tab) == ["Heavy Fruit"]
}

test "Back from the kitchen returns to the bare address's crumb, but a reload gives the first unsolved" {
  set_time_limit(120s)
  player = after_first_win(either_hand())
  player.press("Play this one again")
  player.drag(line(0, -3400, 0, 3400))
  player.go_to_kitchen()
  player.tab.back()
  expect title(player.tab) == ["First Bite"] and piece_count(player.tab) == 2
  player.press("Undo")
  expect piece_count(player.tab) == 1
  expect title(Player.at("/", player.hand).tab) == ["Heavy Fruit"]
  player.tab.reload()
  expect title(player.tab) == ["Heavy Fruit"]
}

// The model is the history, with the title that each step had when it was left.
test "Back and Forward return to what was on show, whatever has been won since" {
  set_time_limit(180s)
  var rng = random.new(each(0..6))
  tab = open_after_wins(0, each("/", "/?crumb=cake"))
  var history: List<List<Text>> = [title(tab)], at = 0
  for won in 1..=10 {
    store_wins(tab, won)
    if at > 0 and rng.chance(0.6) {
      tab.back()
      at -= 1
    } else if at < history.size - 1 and rng.chance(0.4) {
      tab.forward()
      at += 1
    } else {
      // A browser makes no step for the address that it's already at.
      address = ["/", "/?crumb=cake"][rng.below(2)]
      if rng.chance(0.5) and tab.address() != address {
        tab.visit(address)
        expect tab.texts(css(".number")) == ["Crumb {won + 1} of 12"]
      } else {
        tab.click("All crumbs")
        tab.click(
          if tab.address() == "/?kitchen" { css(".jar:nth-child(12)") } else { "Bake your own" }
        )
      }

      at += 1
      history.truncate(at)
      history.push(title(tab))
    }

    expect title(tab) == history[at]
    expect is_told(tab) == (tab.address() == "/?crumb=cake")
  }
}

test "neither cuts nor a drag are carried over to another crumb" {
  player = Player(:mouse, 1)
  tab = player.tab
  player.solve(1)
  tab.click("Next crumb")
  expect tab.is_disabled("Undo")
  player.drag(line(0, -3000, 0, 3000))
  player.drag(line(-4000, 900, 4000, 900))
  tab.click("Undo")
  player.begin_drag(line(1500, -3000, 1500, 3000))
  expect piece_count(tab) == 3
  tab.back()
  player.let_go()
  expect title(tab) == ["First Bite"] and piece_count(tab) == 1
  expect tab.is_disabled("Undo") and tab.is_disabled("Redo")
}

test "Back in the middle of a lift opens the earlier crumb afresh" {
  player = Player(:mouse, 1)
  tab = player.tab
  player.solve(1)
  tab.click("Next crumb")
  tab.set_reduced_motion(false)
  player.solve(2)
  tab.back()
  expect title(tab) == ["First Bite"] and news(tab) == ["Pip and Bram are under the same piece."]
}

test "Back from one address to another of the same crumb opens it as a reload would" {
  player = Player.at("/", :mouse)
  player.drag(upright_cut)
  player.choose(1)
  other = Player(:mouse, 1)
  other.drag(toast_cut)
  player.press("Stand up!")
  player.tab.back()
  expect piece_count(other.tab) == 4 and outlines(player.tab) == outlines(other.tab)
  expect player.tab.is_disabled("Undo") and player.tab.is_visible("Stand up!")
}

test "a crumb that was being played is left as it was by a visit to the kitchen" {
  player = Player(:mouse, 5)
  tab = player.tab
  player.drag(line(1000, -3400, 1000, 3400))
  before = cuts(tab)
  player.go_to_kitchen()
  for key in ["h", "d", "s"] { tab.press(key) }
  player.drag(upright_cut)
  if each(true, false) { tab.back() } else { player.choose(5) }

  expect cuts(tab) == before and worth(tab) == 3
}

test "Back from the kitchen finds the crumb as it was, unless another tab has kept more since" {
  set_time_limit(120s)
  (change, pieces, stars) = each(("none", 2, 3), ("cut", 4, 3), ("hint", 2, 1))
  player = Player(:mouse, 4)
  player.drag(upright_cut)
  player.go_to_kitchen()
  other = Player(:mouse, 4)
  if change == "cut" { other.drag(toast_cut) }
  if change == "hint" { other.press("Hint") }
  player.tab.back()
  expect piece_count(player.tab) == pieces and worth(player.tab) == stars
  expect player.tab.is_disabled("Undo") == (change != "none")
}

test "an uncut crumb's hint outlasts a visit to the kitchen, but not one to another crumb" {
  set_time_limit(120s)
  player = Player(either_hand(), 4)
  tab = player.tab
  player.press("Hint")
  player.go_to_kitchen()
  tab.back()
  expect tab.count(css(".hint")) == 1 and worth(tab) == 1
  player.choose(5)
  tab.back()
  expect title(tab) == ["Cold Toast"] and piece_count(tab) == 1
  expect tab.count(css(".hint")) == 0 and worth(tab) == 3
}

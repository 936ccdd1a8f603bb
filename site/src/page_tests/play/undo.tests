// What counts as one step for Undo. A held arrow key does, whatever was going on when it went down.
import test_tabs { open_tab }
import ../../levels/examples { upright_cut }
import ../../rules/plane { Edge, Point }
import ../../rules/samples { line }
import ../helpers/player { Player, either_hand }
import ../helpers/screen { cuts, piece_count, position }

with test_tabs

test "Undo, Redo and Clear each take one step" {
  player = Player.watching("/")
  tab = player.tab
  player.drag(upright_cut)
  player.drag(line(-4000, 900, 4000, 900))
  expect piece_count(tab) == 4
  tab.click("Undo")
  expect piece_count(tab) == 2
  tab.click("Redo")
  tab.click("Clear")
  expect piece_count(tab) == 1
  tab.click("Undo")
  expect piece_count(tab) == 4
}

test "a held arrow key stops at the crumb's edge, and is one step to undo" {
  tab = open_tab("/")
  tab.press("c")
  start = position(tab, "#grip-0-middle")
  tab.key_down("right")
  for _ in 0..90 { tab.key_repeat("right") }
  tab.key_up("right")
  expect piece_count(tab) == 2 and position(tab, "#grip-0-middle").x > 3000
  tab.press("control+z")
  expect position(tab, "#grip-0-middle") == start
}

// This close to the edge, there's room for a small step but not for a large one.
test "a held key whose first step was refused is still its own step to undo" {
  player = Player.watching("/")
  tab = player.tab
  player.drag(line(3480, -3000, 3480, 3000))
  before = cuts(tab)
  tab.focus("Cut 1, middle")
  tab.key_down("shift")
  tab.key_down("right")
  expect cuts(tab) == before
  tab.key_up("shift")
  tab.key_repeat("right")
  tab.key_up("right")
  expect cuts(tab) != before
  tab.press("control+z")
  expect cuts(tab) == before
}

test "a held key that was pressed with Ctrl, Alt or Meta is still its own step to undo" {
  modifier = each("control", "alt", "meta")
  tab = open_tab("/")
  tab.press("c")
  expect position(tab, "#grip-0-middle") == Point(698, 144)
  tab.press("right")
  expect position(tab, "#grip-0-middle") == Point(738, 147)
  tab.key_down(modifier)
  tab.key_down("right")
  tab.key_up(modifier)
  for _ in 0..2 { tab.key_repeat("right") }
  tab.key_up("right")
  expect position(tab, "#grip-0-middle") == Point(818, 153)
  tab.press("control+z")
  expect position(tab, "#grip-0-middle") == Point(738, 147)
  tab.press("control+z")
  expect position(tab, "#grip-0-middle") == Point(698, 144)
}

type Circumstance = plain | shift | control | alt | meta | drag | other_focus | lift | pantry

// Does something in these circumstances, and then leaves the focus on the middle grip.
fn during(player: Player, circumstance: Circumstance, act: fn()) {
  tab = player.tab
  match circumstance {
    :plain => act()
    :shift | :control | :alt | :meta => {
      tab.key_down(circumstance.name)
      act()
      tab.key_up(circumstance.name)
    }
    :drag => {
      player.hold([position(tab, "#grip-0-middle")])
      act()
      player.let_go()
    }
    :other_focus => {
      tab.focus("Sound")
      act()
    }
    :lift => {
      tab.click("Stand up!")
      act()
      tab.click("Back to cutting")
    }
    :pantry => {
      tab.click("All crumbs")
      act()
      tab.click("Close")
    }
  }

  tab.focus("Cut 1, middle")
}

test "each Undo takes back just one held key, however that key went down" {
  circumstance = Circumstance.all[each(0..Circumstance.all.size)]
  player = Player(:mouse, 1)
  tab = player.tab
  tab.press("c")
  var states: List<List<Edge>> = [cuts(tab)]
  tab.press("left")
  for key in ["left", "right"] {
    states.push(cuts(tab))
    during(player, circumstance, () => tab.key_down(key))
    for _ in 0..2 { tab.key_repeat(key) }
    tab.key_up(key)
    expect cuts(tab) != states.last()
  }

  for state in reverse states {
    tab.press("control+z")
    expect cuts(tab) == state
  }
}

test "another key, pressed partway through, doesn't make a held arrow two steps" {
  circumstance = each(Circumstance.shift, Circumstance.control, Circumstance.alt, Circumstance.meta)
  player = Player(:mouse, 1)
  tab = player.tab
  tab.press("c")
  before = cuts(tab)
  tab.key_down("left")
  during(player, circumstance, () => tab.key_repeat("left"))
  tab.key_repeat("left")
  tab.key_up("left")
  expect cuts(tab) != before
  tab.press("control+z")
  expect cuts(tab) == before
}

test "Undo goes back exactly 100 steps, in play and in the kitchen" {
  set_time_limit(180s)
  player = Player.at(each("/?crumb=1", "/?kitchen"), either_hand())
  tab = player.tab
  player.drag(upright_cut)
  drawn = position(tab, "#grip-0-middle")
  tab.focus("Cut 1, middle")
  for i in 0..105 {
    tab.press(if i % 2 == 0 { "right" } else { "left" })
  }

  for _ in 0..100 {
    expect tab.is_enabled("Undo")
    tab.press("control+z")
  }

  expect tab.is_disabled("Undo") and piece_count(tab) == 2
  expect position(tab, "#grip-0-middle").x == drawn.x + 40
}

test "a tap on the grip doesn't end a held key's step in play, though it does in the kitchen" {
  (address, steps) = each(("/?crumb=1", 1), ("/?kitchen", 2))
  player = Player.at(address, :mouse)
  tab = player.tab
  player.drag(upright_cut)
  drawn = cuts(tab)
  tab.focus("Cut 1, middle")
  tab.key_down("right")
  player.follow([position(tab, "#grip-0-middle")])
  tab.key_repeat("right")
  tab.key_up("right")
  for _ in 0..steps {
    expect cuts(tab) != drawn
    tab.press("control+z")
  }

  expect cuts(tab) == drawn
}

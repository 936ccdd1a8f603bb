// A held arrow key is one step to undo, whatever was going on when it went down.
import test_tabs
import ./page_tests/helpers/player { Player }
import ./page_tests/helpers/screen { cuts, position }
import ./rules/plane { Edge }

with test_tabs

type Circumstance = plain | shift | control | alt | meta | drag | other_focus | lift | pantry

// Does something in these circumstances, and then leaves the focus on the middle grip.
fn during(player: Player, circumstance: Circumstance, act: fn()) {
  tab = player.tab
  match circumstance {
    :plain => act()
    :shift | :control | :alt | :meta => {
      tab.key_down(circumstance.name)
      act()
      tab.key_up(circumstance.name)
    }
    :drag => {
      player.hold([position(tab, "#grip-0-middle")])
      act()
      player.let_go()
    }
    :other_focus => {
      tab.focus("Sound")
      act()
    }
    :lift => {
      tab.click("Stand up!")
      act()
      tab.click("Back to cutting")
    }
    :pantry => {
      tab.click("All crumbs")
      act()
      tab.click("Close")
    }
  }

  tab.focus("Cut 1, middle")
}

test "each Undo takes back just one held key, however that key went down" {
  circumstance = Circumstance.all[each(0..Circumstance.all.size)]
  player = Player(:mouse, 1)
  tab = player.tab
  tab.press("c")
  var states: List<List<Edge>> = [cuts(tab)]
  tab.press("left")
  for key in ["left", "right"] {
    states.push(cuts(tab))
    during(player, circumstance, () => tab.key_down(key))
    for _ in 0..2 { tab.key_repeat(key) }
    tab.key_up(key)
    expect cuts(tab) != states.last()
  }

  for state in reverse states {
    tab.press("control+z")
    expect cuts(tab) == state
  }
}

test "another key, pressed partway through, doesn't make a held arrow two steps" {
  circumstance = each(Circumstance.shift, Circumstance.control, Circumstance.alt, Circumstance.meta)
  player = Player(:mouse, 1)
  tab = player.tab
  tab.press("c")
  before = cuts(tab)
  tab.key_down("left")
  during(player, circumstance, () => tab.key_repeat("left"))
  tab.key_repeat("left")
  tab.key_up("left")
  expect cuts(tab) != before
  tab.press("control+z")
  expect cuts(tab) == before
}

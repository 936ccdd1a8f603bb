// A held arrow key is one step to undo, whatever was going on when it went down.
import test_tabs { BrowserTab }
import ./player { Player, cuts, point_to, position }
import ./rules/plane { Edge }

with test_tabs

type Circumstance = plain | shift | control | alt | meta | drag | other_focus | lift | pantry

// Does something in these circumstances, and then leaves the focus on the middle grip.
fn during(tab: BrowserTab, circumstance: Circumstance, act: fn()) {
  match circumstance {
    :plain => act()
    :shift | :control | :alt | :meta => {
      tab.key_down(circumstance.name)
      act()
      tab.key_up(circumstance.name)
    }
    :drag => {
      point_to(tab, position(tab, "#grip-0-middle"))
      tab.pointer_down()
      act()
      tab.pointer_up()
    }
    :other_focus => {
      tab.focus("Sound")
      act()
    }
    :lift => {
      tab.click("Stand up!")
      act()
      tab.click("Back to cutting")
    }
    :pantry => {
      tab.click("All crumbs")
      act()
      tab.click("Close")
    }
  }

  tab.focus("Cut 1, middle")
}

test "each Undo takes back just one held key, however that key went down" {
  circumstance = Circumstance.all[each(0..Circumstance.all.size)]
  tab = Player(:mouse, 1).tab
  tab.press("c")
  var states: List<List<Edge>> = [cuts(tab)]
  tab.press("left")
  for key in ["left", "right"] {
    states.push(cuts(tab))
    during(tab, circumstance, () => tab.key_down(key))
    for _ in 0..2 { tab.key_repeat(key) }
    tab.key_up(key)
    expect cuts(tab) != states.last()
  }

  for state in reverse states {
    tab.press("control+z")
    expect cuts(tab) == state
  }
}

test "another key, pressed partway through, doesn't make a held arrow two steps" {
  circumstance = each(Circumstance.shift, Circumstance.control, Circumstance.alt, Circumstance.meta)
  tab = Player(:mouse, 1).tab
  tab.press("c")
  before = cuts(tab)
  tab.key_down("left")
  during(tab, circumstance, () => tab.key_repeat("left"))
  tab.key_repeat("left")
  tab.key_up("left")
  expect cuts(tab) != before
  tab.press("control+z")
  expect cuts(tab) == before
}

// What the page makes of the address that it's opened at.
import random
import test_tabs { css, open_blank_tab }
import ./page_tests/helpers/player { Hand, Player, either_hand, open_after_wins, store_wins }
import ./page_tests/helpers/screen { expect_in_view, is_told, is_told_nothing, piece_count, title }
import ./rules/samples { line }

with test_tabs

test "a link that names no crumb opens the first, and says so in view" {
  set_time_limit(120s)
  (width, height) = each((1280, 800), (390, 800), (844, 390))
  tab = open_blank_tab()
  tab.resize(width, height)
  for crumb in ["4821.", "100000000", "0", "abc", ""] {
    tab.visit("/?crumb={crumb}")
    expect tab.texts(css(".number")) == ["Crumb 1 of 12"]
    expect is_told(tab)
    expect_in_view(tab, ".notice", width, height)
  }
}

test "a link that names a crumb says nothing, and nor does one that has no crumb in it" {
  (address, number) = each(
    ("/?crumb=4821", "Crumb no. 4821"),
    ("/?crumb=004821", "Crumb no. 4821"),
    ("/?crumb=99999999", "Crumb no. 99999999"),
    ("/", "Crumb 1 of 12"),
    ("/?crumbs=cake", "Crumb 1 of 12"),
  )
  tab = open_after_wins(0, address)
  expect tab.texts(css(".number")) == [number] and is_told_nothing(tab)
}

test "the sentence goes at the first cut, without moving the board, and Undo doesn't bring it back" {
  player = Player(either_hand(), 0)
  tab = player.tab
  player.tap(0, 0)
  player.drag(line(-4000, -3500, 4000, -3500))
  player.press("Hint")
  expect is_told(tab)
  place = tab.bounding_box(css(".board"))

  // This begins beneath the sentence.
  player.drag(line(0, if player.hand == :finger { 4200 } else { 3850 }, 0, -3000))
  expect piece_count(tab) == 2 and is_told_nothing(tab) and tab.bounding_box(css(".board")) == place
  player.press("Undo")
  expect piece_count(tab) == 1 and is_told_nothing(tab)
}

test "the sentence outlasts the address being mended, and goes with a change of crumb" {
  set_time_limit(120s)
  (width, height) = each((1280, 800), (390, 800), (844, 390), (375, 667))
  tab = open_after_wins(12, "/?crumb=4821.")
  tab.resize(width, height)
  expect tab.texts(css(".number")) == ["Crumb no. 13"] and tab.address().ends_with("?crumb=13")
  expect is_told(tab)
  expect_in_view(tab, ".notice", width, height)
  tab.click("All crumbs")
  tab.click(css(".jar:nth-child(2)"))
  expect tab.texts(css(".number")) == ["Crumb 2 of 12"] and is_told_nothing(tab)
}

// `is_harmless` says whether a number still names its crumb with this in front of it.
table Prefix          | written: Str           | is_harmless: Bool {
  nothing             | ""                     | true
  zeros               | "00"                   | true
  plus                | "%2B"                  | true
  minus               | "-"                    | false
  space               | "+"                    | false
  word                | "no."                  | false
  bad_escape          | "%zz"                  | false
  half_a_letter       | "%E0%A4"               | false
  too_many_digits     | "10000000"             | false
  far_too_many_digits | "99999999999999999999" | false
}

table Suffix      | written: Str | is_harmless: Bool {
  nothing         | ""           | true
  other_parameter | "&from=pip"  | true
  fragment        | "#top"       | true
  full_stop       | "."          | false
  bracket         | ")"          | false
  fraction        | ".0"         | false
  percent         | "%"          | false
}

type Digit = Int where 0 <= it <= 9

test "however it's come to, a link either opens the crumb that it names or says that it names none" (
  prefix: Prefix,
  digit: Digit,
  suffix: Suffix,
  has_won_the_book: Bool,
) {
  set_time_limit(120s)
  tab = open_after_wins(
    if has_won_the_book { 12 } else { 0 },
    "/?crumb={prefix.written}{digit}{suffix.written}",
  )
  names_one = prefix.is_harmless and digit > 0 and suffix.is_harmless
  fallback = if has_won_the_book { "Crumb no. 13" } else { "Crumb 1 of 12" }
  expected = if names_one { "Crumb {digit} of 12" } else { fallback }
  expect tab.texts(css(".number")) == [expected]
  expect if names_one { is_told_nothing(tab) } else { is_told(tab) }

  // The oven's crumbs have put their own number in the address by now.
  tab.click("All crumbs")
  tab.click(css(".jar:nth-child(10)"))
  expect is_told_nothing(tab)
  tab.back()
  expect tab.texts(css(".number")) == [expected]
  expect if names_one or has_won_the_book { is_told_nothing(tab) } else { is_told(tab) }
}

test "a crumb with no value at all is a broken link too" {
  expect is_told(open_after_wins(0, "/?crumb"))
}

// The address names no crumb, so this is First Bite.
fn after_first_win(hand: Hand) -> Player {
  player = Player.at("/", hand)
  player.drag(line(1700, -2000, 900, 2000))
  player.press("Stand up!")
  player
}

test "Back from the next crumb returns to the one that was won at the bare address" {
  set_time_limit(120s)
  player = after_first_win(either_hand())
  player.press("Next crumb")
  if each(false, true) { player.tab.reload() }
  player.tab.back()
  expect title(player.tab) == ["First Bite"] and piece_count(player.tab) == 1
  player.tab.forward()
  expect title(player.tab) == ["Heavy Fruit"]
}

test "so does Back from the kitchen, but the bare address opens anew on the first unsolved crumb" {
  set_time_limit(120s)
  player = after_first_win(either_hand())
  player.press("Play this one again")
  player.drag(line(0, -3400, 0, 3400))
  player.go_to_kitchen()
  player.tab.back()
  expect title(player.tab) == ["First Bite"] and piece_count(player.tab) == 2
  player.press("Undo")
  expect piece_count(player.tab) == 1
  expect title(Player.at("/", player.hand).tab) == ["Heavy Fruit"]
  player.tab.reload()
  expect title(player.tab) == ["Heavy Fruit"]
}

// The model is the history, with the title that each step had when it was left.
test "Back and Forward return to what was on show, whatever has been won since" {
  set_time_limit(180s)
  var rng = random.new(each(0..6))
  tab = open_after_wins(0, each("/", "/?crumb=cake"))
  var history: List<List<Text>> = [title(tab)], at = 0
  for won in 1..=10 {
    store_wins(tab, won)
    if at > 0 and rng.chance(0.6) {
      tab.back()
      at -= 1
    } else if at < history.size - 1 and rng.chance(0.4) {
      tab.forward()
      at += 1
    } else {
      // A browser makes no step for the address that it's already at.
      address = ["/", "/?crumb=cake"][rng.below(2)]
      if rng.chance(0.5) and tab.address() != address {
        tab.visit(address)
        expect tab.texts(css(".number")) == ["Crumb {won + 1} of 12"]
      } else {
        tab.click("All crumbs")
        tab.click(
          if tab.address() == "/?kitchen" { css(".jar:nth-child(12)") } else { "Bake your own" }
        )
      }

      at += 1
      history.truncate(at)
      history.push(title(tab))
    }

    expect title(tab) == history[at]
    expect is_told(tab) == (tab.address() == "/?crumb=cake")
  }
}

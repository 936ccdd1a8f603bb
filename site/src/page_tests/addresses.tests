// What the page makes of the address that it's opened at.
import test_tabs { css, open_blank_tab, open_tab }
import ../levels/examples { written }
import ../rules/samples { line }
import ./helpers/player { Player, either_hand, open_after_wins }
import ./helpers/screen { expect_in_view, is_told, is_told_nothing, piece_count, title }

with test_tabs

test "a link that names no crumb opens the first, and says so in view" {
  set_time_limit(120s)
  (width, height) = each((1280, 800), (390, 800), (844, 390))
  tab = open_blank_tab()
  tab.resize(width, height)
  for crumb in ["4821.", "100000000", "0", "abc", ""] {
    tab.visit("/?crumb={crumb}")
    expect tab.texts(css(".number")) == ["Crumb 1 of 12"]
    expect is_told(tab)
    expect_in_view(tab, ".notice", width, height)
  }
}

test "a link that names a crumb says nothing, and nor does one that has no crumb in it" {
  (address, number) = each(
    ("/?crumb=4821", "Crumb no. 4821"),
    ("/?crumb=004821", "Crumb no. 4821"),
    ("/?crumb=99999999", "Crumb no. 99999999"),
    ("/", "Crumb 1 of 12"),
    ("/?crumbs=cake", "Crumb 1 of 12"),
  )
  tab = open_after_wins(0, address)
  expect tab.texts(css(".number")) == [number] and is_told_nothing(tab)
}

test "a broken link's notice goes at the first cut, without moving the board, and Undo leaves it gone" {
  player = Player(either_hand(), 0)
  tab = player.tab
  player.tap(0, 0)
  player.drag(line(-4000, -3500, 4000, -3500))
  player.press("Hint")
  expect is_told(tab)
  place = tab.bounding_box(css(".board"))

  // This begins beneath the sentence.
  player.drag(line(0, if player.hand == :finger { 4200 } else { 3850 }, 0, -3000))
  expect piece_count(tab) == 2 and is_told_nothing(tab) and tab.bounding_box(css(".board")) == place
  player.press("Undo")
  expect piece_count(tab) == 1 and is_told_nothing(tab)
}

test "a broken link's notice outlasts the address being mended, and goes with a change of crumb" {
  set_time_limit(120s)
  (width, height) = each((1280, 800), (390, 800), (844, 390), (375, 667))
  tab = open_after_wins(12, "/?crumb=4821.")
  tab.resize(width, height)
  expect tab.texts(css(".number")) == ["Crumb no. 13"] and tab.address().ends_with("?crumb=13")
  expect is_told(tab)
  expect_in_view(tab, ".notice", width, height)
  tab.click("All crumbs")
  tab.click(css(".jar:nth-child(2)"))
  expect tab.texts(css(".number")) == ["Crumb 2 of 12"] and is_told_nothing(tab)
}

// `is_harmless` says whether a number still names its crumb with this in front of it.
table Prefix          | written: Str           | is_harmless: Bool {
  nothing             | ""                     | true
  zeros               | "00"                   | true
  plus                | "%2B"                  | true
  minus               | "-"                    | false
  space               | "+"                    | false
  word                | "no."                  | false
  bad_escape          | "%zz"                  | false
  half_a_letter       | "%E0%A4"               | false
  too_many_digits     | "10000000"             | false
  far_too_many_digits | "99999999999999999999" | false
}

table Suffix      | written: Str | is_harmless: Bool {
  nothing         | ""           | true
  other_parameter | "&from=pip"  | true
  fragment        | "#top"       | true
  full_stop       | "."          | false
  bracket         | ")"          | false
  fraction        | ".0"         | false
  percent         | "%"          | false
}

type Digit = Int where 0 <= it <= 9

test "however it's come to, a link either opens the crumb that it names or says that it names none" (
  prefix: Prefix,
  digit: Digit,
  suffix: Suffix,
  has_won_the_book: Bool,
) {
  set_time_limit(120s)
  tab = open_after_wins(
    if has_won_the_book { 12 } else { 0 },
    "/?crumb={prefix.written}{digit}{suffix.written}",
  )
  names_one = prefix.is_harmless and digit > 0 and suffix.is_harmless
  fallback = if has_won_the_book { "Crumb no. 13" } else { "Crumb 1 of 12" }
  expected = if names_one { "Crumb {digit} of 12" } else { fallback }
  expect tab.texts(css(".number")) == [expected]
  expect if names_one { is_told_nothing(tab) } else { is_told(tab) }

  // The oven's crumbs have put their own number in the address by now.
  tab.click("All crumbs")
  tab.click(css(".jar:nth-child(10)"))
  expect is_told_nothing(tab)
  tab.back()
  expect tab.texts(css(".number")) == [expected]
  expect if names_one or has_won_the_book { is_told_nothing(tab) } else { is_told(tab) }
}

test "a crumb with no value at all is a broken link" {
  expect is_told(open_after_wins(0, "/?crumb"))
}

test "an address that names no crumb, or scores that can't be read, lead to the first" {
  tab = open_tab("/?crumb={each("0", "-3", "cake", "100000000")}")
  expect title(tab) == ["First Bite"]
  tab.store(:local, "scores", `{"best":[[1,9]]}`)
  tab.reload()
  expect title(tab) == ["First Bite"]
}

test "an address that has both a crumb and the kitchen opens the crumb" {
  expect title(Player.at("/?kitchen&crumb=4", either_hand()).tab) == ["Cold Toast"]
}

test "the last number is a crumb that can be won, and the first comes after it" {
  set_time_limit(120s)
  player = Player(either_hand(), 99_999_999)
  tab = player.tab
  expect title(tab) == ["The Mighty Scone"]
  player.win_by_the_hints()
  expect piece_count(tab) == 6 and tab.count(css(".news .lit")) == 1
  player.press("Next crumb")
  expect title(tab) == ["First Bite"] and tab.address() == "/?crumb=1"
}

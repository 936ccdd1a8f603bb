// Every crumb has a number, unless it's homemade. The first few are the book's, and the oven makes
// the rest.
import time
import ./book
import ./homemade { Homemade }
import ./oven
import ./recipe { Recipe }

// This leaves room for a date, which is the number of that day's crumb.
const last_number = 99_999_999

pub type Number = Int where 1 <= it <= last_number

pub const book_size = book.recipes.size

pub fn recipe(number: Number) -> Recipe {
  if number <= book_size { book.recipes[number - 1] } else { oven.invent(number) }
}

pub type Crumb = numbered(Number) | homemade(Homemade)

// The crumb that an address names by this text.
pub fn named(text: Str) -> Crumb? {
  if text.to_int() is some(number) { return Crumb.numbered(try Number.of(number)) }
  Crumb.homemade(try Homemade.open(text))
}

// A homemade crumb's link is never taken for a number, or for another crumb's.
pub proof fn links_name_their_crumbs(homemade: Homemade) {
  claim if named(homemade.link) is some(crumb) {
    crumb is :homemade(found)
      and identical(found.recipe, homemade.recipe)
      and found.bearers == homemade.bearers
  }
}

// What names it in an address.
pub fn Crumb.link(self) -> Text {
  match self {
    :numbered(number) => "{number}"
    :homemade(homemade) => homemade.link
  }
}

// So what's kept under one crumb's link is never found under another's.
pub proof fn no_two_crumbs_share_a_link(one: Crumb, other: Crumb) {
  require one.link() == other.link()
  claim match (one, other) {
    (:numbered(number), :numbered(same)) => number == same
    (:homemade(crumb), :homemade(same)) => identical(crumb.recipe, same.recipe)
    else => false
  }
}

// A numbered crumb's stars are kept under its number, and a homemade one's under its link.
pub trait ScoreKey { of(crumb: Crumb) -> Self? }

pub Int is ScoreKey {
  fn of(crumb: Crumb) -> Int? {
    claim every key: Int { (result == key) == (crumb is :numbered(own) and own == key) }

    if crumb is :numbered(number) { number } else { none }
  }
}

pub Text is ScoreKey {
  fn of(crumb: Crumb) -> Text? {
    claim every key: Text {
      (result == key) == (crumb is :homemade(own) and own.link == key)
    }

    if crumb is :homemade(homemade) { homemade.link } else { none }
  }
}

pub fn Crumb.recipe(self) -> Recipe {
  match self {
    :numbered(number) => recipe(number)
    :homemade(homemade) => homemade.recipe
  }
}

// These show their balance points for free.
pub fn Crumb.is_lesson(self) -> Bool { self is :numbered(1..=3) }

pub fn after(number: Number) -> Number { number % last_number + 1 }

pub fn of_the_day(date: time.Date) -> Number {
  Number.of(Int(date.year) * 10_000 + Int(date.month) * 100 + Int(date.day)) else 1
}

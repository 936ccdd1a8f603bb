// Every crumb has a number. The first few are the book's, and the oven makes the rest.
import time
import ./book
import ./oven
import ./recipe { Recipe }

// This leaves room for a date, which is the number of that day's crumb.
const last_number = 99_999_999

pub type Number = Int where 1 <= it <= last_number

pub const book_size = book.recipes.size

pub fn recipe(number: Number) -> Recipe {
  if number <= book_size { book.recipes[number - 1] } else { oven.invent(number) }
}

// These show their balance points for free.
pub fn is_lesson(number: Number) -> Bool { number <= 3 }

pub fn after(number: Number) -> Number { number % last_number + 1 }

pub fn of_the_day(date: time.Date) -> Number {
  Number.of(Int(date.year) * 10_000 + Int(date.month) * 100 + Int(date.day)) else 1
}

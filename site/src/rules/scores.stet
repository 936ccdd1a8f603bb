// Stars, which say how little help a player needed.
import json { Json }

pub type Stars = Int where 0 <= it <= 3

pub table Help | stars: Stars | praise: Str {
  unaided      | 3            | "Three stars, for needing no help."
  dots         | 2            | "Two stars. Do it without the dots for three."
  hint         | 1            | "One star. Do it without a hint for more."
}

// Help that's been had can't be given back.
pub fn Help.and_also(self, other: Help) -> Help {
  claim result.stars == min(@stars, other.stars)

  if other.stars < @stars { other } else { self }
}

// The most stars won for each crumb, by its number.
pub data Scores { best: Map<Int, Stars> = Map() }
pub Scores is Json

pub fn Scores.stars(self, number: Int) -> Stars { @best.get(number) else 0 }

pub fn Scores.record(edit self, number: Int, stars: Stars) {
  claim @stars(number) == max(stars, old @stars(number))
  claim every other: Int {
    if other != number { @stars(other) == (old self).stars(other) }
  }

  if stars > @stars(number) { @best[number] = stars }
}

pub fn Scores.first_unsolved(self) -> Int {
  var number = 1
  while @stars(number) > 0 { number += 1 }
  number
}

// The most stars won for each homemade crumb, by the whole of its link.
pub data LinkScores { best: Map<Text, Stars> = Map() }
pub LinkScores is Json

pub fn LinkScores.stars(self, link: Str) -> Stars { @best.get(link) else 0 }

pub fn LinkScores.record(edit self, link: Str, stars: Stars) {
  claim @stars(link) == max(stars, old @stars(link))
  claim every other: Text {
    if other != link { @stars(other) == (old self).stars(other) }
  }

  if stars > @stars(link) { @best[link] = stars }
}

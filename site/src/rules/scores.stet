// Stars, which say how little help a player needed.
import json { Json }

pub type Stars = Int where 0 <= it <= 3

pub table Help | stars: Stars | praise: Str {
  unaided      | 3            | "Three stars, for needing no help."
  dots         | 2            | "Two stars. Do it without the dots for three."
  hint         | 1            | "One star. Do it without a hint for more."
}

// Help that's been had can't be given back.
pub fn Help.and_also(self, other: Help) -> Help {
  claim result.stars == min(@stars, other.stars)

  if other.stars < @stars { other } else { self }
}

// The most stars won for each crumb. The key is a number, or the whole of a homemade crumb's link.
pub type BestStars<K: Key> = Map<K, Stars>

pub fn best_for<K: Key>(best: BestStars<K>, key: K) -> Stars { best.get(key) else 0 }

pub fn raise_best<K: Key + Copy + Owned>(edit best: BestStars<K>, key: K, stars: Stars) {
  claim best_for(best, key) == max(stars, old best_for(best, key))
  claim every other: K {
    if other != key { best_for(best, other) == best_for(old best, other) }
  }

  if stars > best_for(best, key) { best[key] = stars }
}

pub fn first_unsolved(best: BestStars<Int>) -> Int {
  var number = 1
  while best_for(best, number) > 0 { number += 1 }
  number
}

// These only wrap the stars for the browser, and have to stay as they were first saved.
pub data Scores { best: Map<Int, Stars> = Map() }
pub Scores is Json

pub data LinkScores { best: Map<Text, Stars> = Map() }
pub LinkScores is Json

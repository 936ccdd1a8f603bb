// The words that tell the player how things stand.
import math { tau }
import ../rules/plane { Point }
import ../rules/verdict { Verdict, is_win }
import ../scene/villager { Villager }

const directions: List<Text> = [
  "right", "bottom right", "bottom", "bottom left", "left", "top left", "top", "top right",
]

fn direction(from: Point, to: Point) -> Text {
  eighths = (from.angle_to(to) * 8.0 / tau).round().to_int_clamped(0, 8)
  directions[eighths % 8]
}

fn names(bearers: [Int]) -> Text {
  titles = bearers.map(i => "{Villager.all[i].title}")
  last = titles.size - 1
  if last == 0 { titles[0] } else { "{titles[..last].join(", ")} and {titles[last]}" }
}

// What's still to do before it's worth standing up. It only speaks of balance if the dots show
// that.
pub fn advice(verdicts: [Verdict], bearers: [Point], shows_dots: Bool) -> Text {
  if verdicts.first_where(verdict => verdict.fate is :shared) is some(crowded) {
    return "{names(crowded.bearers)} are under the same piece."
  }

  spare = verdicts.count(verdict => verdict.fate is :left_over)
  if spare > 0 {
    return "{spare.with_noun("piece has", "pieces have")} nobody underneath."
  }

  if not shows_dots { return "Everyone has one piece. Will they balance?" }
  for verdict in verdicts {
    :tipped(i) = verdict.fate else continue
    return "{names([i])}'s piece leans to the {direction(bearers[i], verdict.balance)}."
  }

  "Every piece balances. Up they get!"
}

// How to use the knife next, in play or in the kitchen.
pub table knife_tip(has_cuts: Bool, has_picked: Bool) -> Str {
  false | _     => "Drag across the crumb to cut it."
  true  | false => "To adjust a cut, click or tap it."
  true  | true  => "Drag a grip to swing or slide this cut."
}

pub fn headline(verdicts: [Verdict], bearer_count: Int) -> Text {
  home = verdicts.count(verdict => verdict.fate is :carried(_))
  if is_win(verdicts, bearer_count) { return "Every crumb is home!" }
  if home == bearer_count { return "Some was left behind." }
  if home == 0 { "Nobody made it home." } else { "{home} of {bearer_count} made it home." }
}

// A sentence for each thing that went wrong.
pub fn mishaps(verdicts: [Verdict], bearers: [Point]) -> List<Text> {
  var sentences = List<Text>()
  for verdict in verdicts {
    match verdict.fate {
      :tipped(i) => sentences.push(
        "{names([i])}'s piece tipped to the {direction(bearers[i], verdict.balance)}."
      )
      :shared => sentences.push("{names(verdict.bearers)} squabbled over one piece.")
      :carried(_) | :left_over => continue
    }
  }

  spare = verdicts.count(verdict => verdict.fate is :left_over)
  if spare > 0 {
    sentences.push("{spare.with_noun("piece was", "pieces were")} left over.")
  }

  sentences
}

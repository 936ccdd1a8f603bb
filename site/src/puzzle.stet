// Which crumb is being played, and how the attempt at it stands.
import router
import ./attempt { Attempt, Move }
import ./levels/catalog { Number }
import ./progress

// The address names the crumb, so that it can be shared.
pub live addressed = router.query("crumb")?.to_int()

// If the address names none, play goes on where it stopped.
pub fn wanted() -> Number {
  Number.of(@addressed else 0) else Number.of(progress.scores.first_unsolved()) else 1
}

pub var current = Attempt(wanted())

pub live number = @current.number
pub live recipe = @current.recipe
pub live level = @current.level
pub live help = @current.help
pub live wants_dots = @current.wants_dots
pub live hints = @current.hints()
pub live shows_dots = @current.shows_dots()
pub live has_more_hints = @current.has_more_hints()

pub fn reset(crumb: Number) { @current = Attempt(crumb) }
pub fn make(move: Move) { @current.make(move) }
pub fn want_dots(is_wanted: Bool) { @current.want_dots(is_wanted) }
pub fn show_hint() { @current.show_hint() }

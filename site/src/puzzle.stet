// The crumb that's being played, and how the attempt at it stands.
import ./address
import ./attempt { Attempt }
import ./progress
import ./rules/moves { Move }

pub var current = progress.resume(address.wanted_on_load())

// Whether to say that this crumb stands in for a broken link's. The address may have changed since.
pub var is_stand_in = false

pub live crumb = @current.crumb
pub live recipe = @current.recipe
pub live level = @current.level
pub live help = @current.help
pub live wants_dots = @current.wants_dots
pub live hints = @current.hints()
pub live shows_dots = @current.shows_dots()
pub live has_more_hints = @current.has_more_hints()

pub fn reset(take next: Attempt) {
  @current = next
  @is_stand_in = false
}

pub fn make(move: Move) {
  before = @current.slices.aims()
  @current.make(move)
  if @current.slices.cuts.size > before.size { @is_stand_in = false }
  if @current.slices.aims() != before { progress.keep_cuts(@current) }
}

pub fn mark_as_stand_in() { @is_stand_in = true }
pub fn end_held_step() { @current.end_held_step() }

pub fn want_dots(is_wanted: Bool) {
  @current.want_dots(is_wanted)
  progress.keep_help(@current)
}

pub fn show_hint() {
  @current.show_hint()
  progress.keep_help(@current)
}

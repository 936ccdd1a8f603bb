// Which crumb is being played, and what help the player has had with it.
import router
import ./levels/catalog { Number }
import ./progress
import ./rules/scores { Help }

// The address names the crumb, so that it can be shared.
pub live addressed = router.query("crumb")?.to_int()

// If the address names none, play goes on where it stopped.
pub fn wanted() -> Number {
  Number.of(@addressed else 0) else Number.of(progress.scores.first_unsolved()) else 1
}

pub var number = wanted()
pub live recipe = catalog.recipe(@number)
pub live level = @recipe.bake() else panic("the recipe doesn't bake")

pub var help = Help.unaided
pub var wants_dots = false
pub var hints_shown = 0
pub live shows_dots = @wants_dots or catalog.is_lesson(@number)
pub live has_more_hints = @hints_shown < @level.solution.cuts.size

pub fn reset(crumb: Number) {
  @number = crumb
  @help = :unaided
  @wants_dots = false
  @hints_shown = 0
}

pub fn want_dots(is_wanted: Bool) {
  @wants_dots = is_wanted
  if is_wanted and not catalog.is_lesson(@number) { @help = @help.and_also(:dots) }
}

pub fn show_hint() {
  if not @has_more_hints { return }
  @hints_shown += 1
  @help = @help.and_also(:hint)
}

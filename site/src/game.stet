// The crumb that's being played, and the cuts in it.
import router
import extra/undo { History }
import ./levels/catalog { Number }
import ./progress
import ./rules/scores { Help }
import ./rules/gesture { Gesture, grip_near }
import ./rules/plane { Edge, Point }
import ./rules/slices { Slices }
import ./rules/verdict { Verdict, are_all_carried }
import ./scene/parade

// The address names the crumb, so that it can be shared. Without one, play goes on where it
// stopped.
live addressed = router.query("crumb")?.to_int()

fn wanted() -> Number {
  Number.of(@addressed else 0) else Number.of(progress.scores.first_unsolved()) else 1
}

pub var number = wanted()
pub live recipe = catalog.recipe(@number)
pub live level = @recipe.bake() else panic("the recipe doesn't bake")

// These leave out a drag that's still going on.
var settled = @level.cut([])
var history = History<Slices>.new(max_steps: 100)

task follow_address {
  restart on @addressed

  if wanted() != @number {
    @number = wanted()
    start_over()
  }
}

pub fn go_to(crumb: Number) { router.push("?crumb={crumb}") }

pub fn start_over() {
  cancel_drag()
  crouch()
  @settled = @level.cut([])
  @history.clear()
  @last_lift = none
  @help = :unaided
  @wants_dots = false
  @hints_shown = 0
}

pub var help = Help.unaided
pub var wants_dots = false
pub var hints_shown = 0
pub live shows_dots = @wants_dots or catalog.is_lesson(@number)
pub live has_more_hints = @hints_shown < @level.solution.cuts.size

pub fn want_dots(is_wanted: Bool) {
  @wants_dots = is_wanted
  if is_wanted { @help = @help.and_also(:dots) }
}

pub fn show_hint() {
  if not @has_more_hints { return }
  @hints_shown += 1
  @help = @help.and_also(:hint)
}

// Only the pointer that began a drag can move or end it.
data Drag { pointer: Int, gesture: Gesture }

var drag: Drag? = none

pub live gesture = @drag?.gesture
pub live slices = if @gesture is some(gesture) { gesture.applied_to(@settled) } else { @settled }
pub live verdicts = @level.judge(@slices)
pub live can_undo = @history.can_undo()
pub live can_redo = @history.can_redo()

pub fn press(pointer: Int, point: Point, reach: Int) {
  if @is_standing or (@drag is some(drag) and drag.pointer != pointer) { return }
  grip = grip_near(@settled.cuts, point, reach)
  @drag = Drag { pointer, gesture: Gesture { path: Edge(point, point), grip } }
}

pub fn move(pointer: Int, point: Point) {
  if edit @drag is some(drag) and drag.pointer == pointer { drag.gesture.path.to = point }
}

pub fn release(pointer: Int) {
  if @drag?.pointer == pointer { settle(@slices) }
}

pub fn cancel_drag() { @drag = none }

fn settle(take after: Slices) {
  cancel_drag()
  if after.cuts != @settled.cuts { @history.record(replace(edit @settled, after)) }
}

pub fn undo_step() {
  cancel_drag()
  @history.undo(edit @settled)
}

pub fn redo_step() {
  cancel_drag()
  @history.redo(edit @settled)
}

pub fn clear() { settle(@level.cut([])) }

// The seconds since the bearers stood up, or none while they're crouching.
pub var standing_for: F64? = none
pub live is_standing = @standing_for is not none
pub live is_decided = (@standing_for else 0.0) >= parade.verdict_time
pub live is_won = @is_standing and are_all_carried(@verdicts)

// What the last lift showed stays on the board, to aim the next one by.
pub data Lift { cuts: List<Edge>, verdicts: List<Verdict> }

pub var last_lift: Lift? = none

pub fn stand_up() {
  if @is_standing { return }
  cancel_drag()
  @last_lift = Lift { cuts: @settled.cuts, verdicts: @verdicts }
  if are_all_carried(@verdicts) { progress.record(@number, @help.stars) }
  is_still = Window.matches_media("(prefers-reduced-motion: reduce)")
  @standing_for = if is_still { parade.home_time } else { 0.0 }
}

pub fn crouch() { @standing_for = none }

// Takes whichever step is next: standing up, going back to cutting, or the next crumb.
pub fn go_on() {
  if not @is_decided {
    stand_up()
  } else if @is_won {
    go_to(catalog.after(@number))
  } else {
    crouch()
  }
}

task run_parade {
  run while @is_standing

  var last_frame = await Window.next_frame()
  while @standing_for is some(seconds) and seconds < parade.home_time {
    now = await Window.next_frame()

    // A hidden tab gets no frames, so a long gap counts as a short one.
    @standing_for = @standing_for.map(so_far => so_far + min(now - last_frame, 250.0) / 1000.0)
    last_frame = now
  }
}

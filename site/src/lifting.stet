// Whether the bearers have stood up, and what came of it.
import ./cutting
import ./puzzle
import ./progress
import ./rules/plane { Edge }
import ./rules/verdict { Verdict }
import ./scene/parade
import ./sound

// The seconds since the bearers stood up, or none while they're crouching.
var standing_for: F64? = none

pub live seconds = @standing_for else 0.0
pub live is_standing = @standing_for is not none
pub live is_decided = @seconds >= parade.verdict_time
pub live is_won = @is_decided and cutting.would_win

// What the last lift showed stays on the board, to aim the next one by.
pub data Lift { cuts: List<Edge>, verdicts: List<Verdict> }

pub var last: Lift? = none

// What's shown while the bearers stand is what was judged, and saved, as they stood up.
tested claim if @is_standing {
  @last?.cuts == cutting.slices.cuts and cutting.gesture is none
}

tested claim if @is_won { progress.stars(puzzle.crumb.link()) >= puzzle.help.stars }

pub fn reset() {
  crouch()
  @last = none
}

// A win is saved at once, so that it counts even if the player doesn't stay to watch.
pub fn stand_up() {
  if @is_standing { return }
  cutting.pointer.cancel()
  @last = Lift { cuts: cutting.slices.cuts, verdicts: cutting.verdicts }
  if puzzle.current.win() is some(win) {
    progress.forget_cuts(win.crumb)
    progress.record(win)
  }

  is_still = Window.matches_media("(prefers-reduced-motion: reduce)")
  @standing_for = if is_still { parade.home_time } else { 0.0 }
  if not is_still { sound.play(:heave) }
}

pub fn crouch() { @standing_for = none }

task sound_the_outcome {
  run while @is_decided

  sound.play(if @is_won { :fanfare } else { :tumble })
}

task run_parade {
  run while @is_standing

  var last_frame = await Window.next_frame()
  while @seconds < parade.home_time {
    now = await Window.next_frame()

    // A hidden tab gets no frames, so a long gap counts as a short one.
    @standing_for = @standing_for.map(so_far => so_far + min(now - last_frame, 250.0) / 1000.0)
    last_frame = now
  }
}

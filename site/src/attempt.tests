import ./rules/samples { line }

const across = Move.drag(Gesture { path: line(-4000, 900, 4000, 900) })
const down = Move.drag(Gesture { path: line(0, -3600, 0, 3600) })

// The first is a lesson, and the second isn't. Each has two known cuts.
type Crumb = Int where it == 3 or it == 5
type Step = hint | dots(Bool) | cut_across | cut_down | add_cut | clear | undo | redo
type Steps = List<Step> where it.size <= 12

// The model keeps every state of the cuts, and notes all that the player has ever been shown.
test "an attempt agrees with a plain model of help and of undoing" (crumb: Crumb, steps: Steps) {
  set_time_limit(120s)
  var attempt = Attempt(crumb), at = 0
  var states: List<List<Edge>> = [[]]
  var hints = 0, saw_dots = false
  for step in steps {
    match step {
      :hint => attempt.show_hint()
      :dots(is_wanted) => attempt.want_dots(is_wanted)
      :cut_across => attempt.make(across)
      :cut_down => attempt.make(down)
      :add_cut => attempt.make(:add_cut)
      :clear => attempt.make(:clear)
      :undo => attempt.make(:undo)
      :redo => attempt.make(:redo)
    }

    match step {
      :hint => hints = min(hints + 1, 2)
      :dots(is_wanted) => saw_dots = saw_dots or is_wanted
      :undo => at = max(at - 1, 0)
      :redo => at = min(at + 1, states.size - 1)
      :cut_across | :cut_down | :add_cut | :clear => if attempt.slices.cuts != states[at] {
        at += 1
        states.truncate(at)
        states.push(attempt.slices.cuts)
      }
    }

    expect attempt.slices.cuts == states[at] and attempt.hints_shown == hints
    expect attempt.can_undo() == (at > 0) and attempt.can_redo() == (at < states.size - 1)
    expect attempt.help.stars == if hints > 0 { 1 } else if saw_dots and crumb == 5 { 2 } else { 3 }
  }
}

test "a drag that's still going on is in the outlook, but not in the attempt" {
  attempt = Attempt(1)
  outlook = attempt.outlook(Gesture { path: attempt.level.solution.cuts[0] })
  expect outlook.would_win and outlook.slices.pieces.size == 2
  expect not attempt.outlook(none).would_win
}

test "a win is for this crumb, and is worth what its help allows" {
  var attempt = Attempt(4)
  expect attempt.win() is none
  attempt.make(:drag(Gesture { path: attempt.level.solution.cuts[0] }))
  expect attempt.win() == Win { number: 4, stars: 3 }
  attempt.show_hint()
  expect attempt.win() == Win { number: 4, stars: 1 }
  attempt.make(across)
  expect attempt.win() is none
}

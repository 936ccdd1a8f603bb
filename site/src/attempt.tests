import json
import random
import ./levels/examples { Handmade }
import ./rules/gesture { Grip, Part }
import ./rules/knife { Aim }
import ./rules/plane { Point }
import ./rules/samples { line }

const across = Move.drag(Gesture { path: line(-4000, 900, 4000, 900) })
const down = Move.drag(Gesture { path: line(0, -3600, 0, 3600) })

// The first is a lesson, and the second isn't. Each has two known cuts.
type Sample = Int where it == 3 or it == 5

type Step =
  | hint
  | dots(Bool)
  | cut_across
  | cut_down
  | add_cut
  | clear
  | undo
  | redo
  | nudge(is_too_far: Bool, is_repeat: Bool)

type Steps = List<Step> where it.size <= 12

// The model keeps every state of the cuts, and notes all that the player has ever been shown.
test "an attempt agrees with a plain model of help and of undoing" (crumb: Sample, steps: Steps) {
  set_time_limit(120s)
  var attempt = Attempt(:numbered(crumb)), at = 0
  var states: List<List<Edge>> = [[]]
  var hints = 0, saw_dots = false, has_held_step = false
  for step in steps {
    match step {
      :hint => attempt.show_hint()
      :dots(is_wanted) => attempt.want_dots(is_wanted)
      :cut_across => attempt.make(across)
      :cut_down => attempt.make(down)
      :add_cut => attempt.make(:add_cut)
      :clear => attempt.make(:clear)
      :undo => attempt.make(:undo)
      :redo => attempt.make(:redo)
      :nudge(is_too_far, is_repeat) => {
        if attempt.slices.cuts.is_empty() { continue }
        shift = if is_too_far { Point(9000, 9000) } else { Point(40, 40) }
        if not is_repeat { attempt.end_held_step() }
        attempt.make(:nudge(Grip { cut: 0, part: :middle }, shift))
      }
    }

    // Only the step that a held key made itself can be added to, and only until the next move.
    if step is not :nudge(_, true) | :hint | :dots(_) { has_held_step = false }

    match step {
      :hint => hints = min(hints + 1, 2)
      :dots(is_wanted) => saw_dots = saw_dots or is_wanted
      :undo => at = max(at - 1, 0)
      :redo => at = min(at + 1, states.size - 1)
      else => if attempt.slices.cuts != states[at] {
        if not has_held_step { at += 1 }
        states.truncate(at)
        states.push(attempt.slices.cuts)
        has_held_step = step is :nudge(_, _)
      }
    }

    expect attempt.slices.cuts == states[at] and attempt.hints_shown == hints
    expect attempt.can_undo() == (at > 0) and attempt.can_redo() == (at < states.size - 1)
    expect attempt.help.stars == if hints > 0 { 1 } else if saw_dots and crumb == 5 { 2 } else { 3 }
  }
}

test "a drag that's still going on is in the preview, but not in the attempt" {
  attempt = Attempt(:numbered(1))
  preview = attempt.preview(Gesture { path: attempt.level.solution.cuts[0] })
  expect preview.would_win and preview.slices.pieces.size == 2
  expect not attempt.preview(none).would_win
}

test "a win is for this crumb, and is worth what its help allows" {
  var attempt = Attempt(:numbered(4))
  expect attempt.win() is none
  attempt.make(:drag(Gesture { path: attempt.level.solution.cuts[0] }))
  expect attempt.win() == Win { crumb: :numbered(4), stars: 3 }
  attempt.show_hint()
  expect attempt.win() == Win { crumb: :numbered(4), stars: 1 }
  attempt.make(across)
  expect attempt.win() is none
}

type Adjustment = slide | nudge | remove

fn draw(edit attempt: Attempt, path: Edge) { attempt.make(:drag(Gesture { path })) }

// A point on the board that's no further left than this.
fn right_of(edit rng: random.Rng, left: Int) -> Point {
  Point(rng.between(left, 4400), rng.between(-3600, 3600))
}

// The first stroke walls off the crumb's left end, and only the cut that's adjusted is in there.
test "adjusting a cut changes no other that it doesn't meet, whether that's earlier or later" (
  crumb: Handmade,
  adjustment: Adjustment,
  seed: Int,
) {
  set_time_limit(120s)
  var attempt = Attempt(:numbered(crumb)), rng = random.new(seed)
  draw(edit attempt, line(-2000, -4000, -2000, 4000))
  for _ in 0..2 {
    draw(edit attempt, Edge(right_of(edit rng, -1900), right_of(edit rng, -1900)))
  }

  cut = attempt.slices.cuts.size
  draw(edit attempt, line(-3000, -200, -2200, -200))
  for _ in 0..2 {
    draw(edit attempt, Edge(right_of(edit rng, -1900), right_of(edit rng, -1900)))
  }

  var expected = copy attempt.slices.cuts
  grip = Grip { cut, part: :middle }
  attempt.make(:pick(cut))
  match adjustment {
    :slide => attempt.make(:drag(Gesture { path: line(0, 0, 0, 90), grip }))
    :nudge => attempt.make(:nudge(grip, Point(0, 40)))
    :remove => attempt.make(:remove(cut))
  }

  adjusted = expected.remove(cut)
  if adjustment != :remove {
    expect attempt.slices.cuts[cut].from.y > adjusted.from.y
    expected.insert(cut, attempt.slices.cuts[cut])
  }

  expect attempt.slices.cuts == expected
}

// How many bearers each piece has, leaving out the pieces that have none.
fn crowds(attempt: Attempt) -> List<Int> {
  attempt.slices.pieces
    .map(piece => attempt.level.bearers.count(bearer => piece.covers(bearer)))
    .filter(count => count > 0)
}

fn expect_added_cuts_to_part_everyone(edit attempt: Attempt) {
  while crowds(attempt).any(count => count > 1) {
    (cuts, occupied) = (copy attempt.slices.cuts, crowds(attempt).size)
    attempt.make(:add_cut)
    expect attempt.slices.cuts.size == cuts.size + 1 and attempt.slices.cuts.starts_with(cuts)
    expect crowds(attempt).size == occupied + 1
  }

  finished = copy attempt.slices.cuts
  attempt.make(:add_cut)
  expect attempt.slices.cuts == finished
}

test "whatever has been cut, each added cut parts some bearers, until none share a piece" (
  crumb: Handmade,
  seed: Int,
) {
  set_time_limit(120s)
  var attempt = Attempt(:numbered(crumb)), rng = random.new(seed)
  for _ in 0..6 {
    attempt.make(:clear)
    for _ in 0..rng.below(4) {
      draw(edit attempt, Edge(right_of(edit rng, -4400), right_of(edit rng, -4400)))
    }

    expect_added_cuts_to_part_everyone(edit attempt)
  }
}

fn any_move(edit rng: random.Rng, cuts: Int) -> Move {
  path = Edge(right_of(edit rng, -4400), right_of(edit rng, -4400))
  if cuts == 0 { return :drag(Gesture { path }) }
  grip = Grip { cut: rng.below(cuts), part: Part.all[rng.below(3)] }
  match rng.below(9) {
    0 => :add_cut
    1 => :remove(grip.cut)
    2 => :undo
    3 => :nudge(grip, Point(40, -200))
    4 | 5 => :drag(Gesture { path: Edge(path.from, path.part_way(1, 6)), grip })
    else => :drag(Gesture { path })
  }
}

test "after any moves, what's saved brings back the same pieces, and only in that crumb" (
  crumb: Handmade,
  seed: Int,
) {
  set_time_limit(120s)
  var attempt = Attempt(:numbered(crumb)), bin = BreadBin {}, rng = random.new(seed)
  for _ in 0..8 {
    move = any_move(edit rng, attempt.slices.cuts.size)
    attempt.make(:pick(if move is :drag(gesture) { gesture.grip?.cut } else { none }))
    attempt.make(move)
    bin.keep(attempt.unfinished())
  }

  saved = json.decode<BreadBin>(json.encode(bin))
  back = Attempt.resumed(attempt.crumb, saved)
  expect back.slices == attempt.slices and not back.can_undo() and not back.can_redo()
  expect Attempt.resumed(:numbered(crumb % 12 + 1), saved).slices.cuts.is_empty()
}

// An earlier version kept these. All but the first have lines too short for a stroke to leave now.
test "cuts that are already kept come back, whatever stroke made them" {
  cuts = [
    Aim(line(-3430, -822, 3348, 1296)),
    Aim { line: line(-3179, -743, -3142, -732), stretch: line(-3162, -738, 3372, 1205) },
    Aim { line: line(1117, 598, 1126, 601), stretch: line(-638, 13, 1149, 609) },
    Aim { line: line(2920, 1163, 2947, 1171), stretch: line(-3460, -727, 2977, 1180) },
  ]
  bin = BreadBin { crumbs: [Unfinished { link: "1", cuts, checksum: 747_928_819, help: :unaided }] }
  expect Attempt.resumed(:numbered(1), bin).slices.aims() == cuts
}

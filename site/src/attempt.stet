// One try at one crumb: the cuts that have been made, and the help that has been had.
import ./levels/catalog { Crumb, ScoreKey }
import ./levels/homemade { are_distinct }
import ./levels/recipe { Recipe }
import ./rules/bread_bin { BreadBin }
import ./rules/gesture { Carving, Gesture, cut_between, drawn, following_exactly, follows }
import ./rules/level { Level }
import ./rules/moves { Move, grip_at }
import ./rules/plane { Edge }
import ./rules/scores { BestStars, Help, Stars, best_for, raise_best }
import ./rules/slices { Slices, is_kept }
import ./rules/undo_steps { UndoSteps }
import ./rules/unfinished { Unfinished }
import ./rules/verdict { Verdict, is_solved, is_win, judge }

part proofs/attempt

pub type Attempt {
  pub readonly crumb: Crumb,
  pub readonly recipe: Recipe,
  pub readonly level: Level,
  pub readonly slices: Slices,
  steps: UndoSteps<Slices>,
  // The cut that the player has chosen to adjust, as a position in `slices.cuts`.
  pub readonly picked: Int? = none,
  pub readonly help: Help = :unaided,
  pub readonly wants_dots: Bool = false,
  pub readonly hints_shown: Int = 0,
}
  // The level is the one that the number or the link names, and the cuts are in that crumb.
  claim identical(@recipe, @crumb.recipe())
  claim @recipe.bake() is some(baked) and identical(@level, baked)
  claim identical(@slices.whole, @level.solution.whole)
  claim if @picked is some(cut) { 0 <= cut < @slices.cuts.size }

  // Help that's on show has been paid for, and nothing but a fresh start gives it back.
  claim 0 <= @hints_shown <= @level.solution.cuts.size
  claim if @hints_shown > 0 { @help.stars == 1 }
  claim if @shows_dots() and @charges_for_dots() { @help.stars <= 2 }
  claim every method {
    identical(@crumb, old @crumb) and @help.stars <= old @help.stars
  }

  // Nothing else costs a star.
  claim every method except [want_dots, show_hint] { @help == old @help }

spec fn Attempt.charges_for_dots(self) -> Bool {
  if @crumb is :numbered(number) { number > 3 } else { true }
}

pub fn Attempt.new(crumb: Crumb) -> Attempt {
  claim identical(result.crumb, crumb) and result.slices.cuts.is_empty() and result.help.stars == 3

  recipe = crumb.recipe()
  level = recipe.bake() else panic("the recipe doesn't bake")
  slices = level.uncut()
  Attempt { crumb, recipe, level, slices, steps: UndoSteps<Slices>.new() }
}

// Carries on from the cuts that were kept for this crumb, or else starts afresh.
pub fn Attempt.resumed(crumb: Crumb, bin: BreadBin) -> Attempt {
  // It has all that was kept under its own link, and still owes for the help that went into that.
  claim if result.slices.cuts.is_empty() {
    result.help.stars == 3
  } else {
    bin.find(crumb.link()) == some(result.unfinished())
  }

  claim identical(result.crumb, crumb) and result.picked is none and result.hints_shown == 0

  fresh = Attempt(crumb)
  kept = bin.find(crumb.link()) else return fresh
  slices = kept.remade(fresh.slices.whole) else return fresh
  Attempt { ..fresh, slices, help: kept.help }
}

pub fn Attempt.unfinished(self) -> Unfinished { Unfinished(@crumb.link(), @slices, @help) }

pub fn Attempt.shows_dots(self) -> Bool { @wants_dots or @crumb.is_lesson() }
pub fn Attempt.hints(self) -> [Edge] { @level.solution.cuts[..@hints_shown] }
pub fn Attempt.has_more_hints(self) -> Bool { @hints_shown < @level.solution.cuts.size }
pub fn Attempt.can_undo(self) -> Bool { @steps.can_undo() }
pub fn Attempt.can_redo(self) -> Bool { @steps.can_redo() }

pub fn Attempt.want_dots(edit self, is_wanted: Bool) {
  claim @help.stars == min(old @help.stars, if is_wanted and @charges_for_dots() { 2 } else { 3 })

  @wants_dots = is_wanted
  if is_wanted and not @crumb.is_lesson() { @help = @help.and_also(:dots) }
}

pub fn Attempt.show_hint(edit self) {
  claim @hints_shown == min(old @hints_shown + 1, @level.solution.cuts.size)
  claim @hints_shown > old @hints_shown or @help == old @help
  claim @picked is none

  @picked = none
  if not @has_more_hints() { return }
  @hints_shown += 1
  @help = @help.and_also(:hint)
}

// In play, a stroke can follow a hint, and an added cut goes between two bearers.
fn Attempt.tried(self, move: Move) -> Carving {
  claim if result.picked is some(cut) { 0 <= cut < result.slices.cuts.size }

  guided = if move is :drag(gesture) { Move.drag(gesture.guided_by(@hints())) } else { move }
  guided.applied_to(@slices, @picked, () => @with_bearers_parted())
}

// Cuts between two bearers who share a piece, if any do.
fn Attempt.with_bearers_parted(self) -> Slices {
  claim identical(result.whole, @slices.whole) and result.cuts.size >= @slices.cuts.size

  for at, verdict in @level.judge(@slices) {
    if verdict.fate is not :shared { continue }
    crowd = verdict.bearers.map(i => @level.bearers[i])
    if cut_between(@slices, @slices.pieces[at], crowd) is some(after) { return after }
  }

  copy @slices
}

// The pieces as they lie, and what would become of each.
pub data Preview { slices: Slices, picked: Int?, verdicts: List<Verdict>, would_win: Bool }

// `drag` is one that's still going on.
pub fn Attempt.preview(self, drag: Gesture?) -> Preview {
  spec raisins = @level.raisins
  spec bearers = @level.bearers
  claim identical(result.slices.whole, @level.solution.whole)
  claim if drag is none { identical(result.slices, @slices) }
  claim result.verdicts.size == result.slices.pieces.size
  claim every i, piece in result.slices.pieces {
    result.verdicts[i] == judge(piece, raisins, bearers)
  }

  claim result.would_win == is_solved(result.slices.pieces, raisins, bearers)

  Carving { slices, picked } = if drag is some(gesture) {
    @tried(:drag(gesture))
  } else {
    Carving { slices: @slices, picked: @picked }
  }

  verdicts = @level.judge(slices)
  would_win = is_win(verdicts, @level.bearers.size)
  Preview { slices, picked, verdicts, would_win }
}

// Stars that have been earned. Other files can't make one of these, or change it.
pub type Win { pub readonly crumb: Crumb, pub readonly stars: Stars }

pub fn Win.add_to<K: Key + Copy + Owned + ScoreKey>(self, edit best: BestStars<K>) {
  claim every key: K {
    best_for(best, key)
      == max(best_for(old best, key), if K.of(@crumb) == key { @stars } else { 0 })
  }

  if K.of(@crumb) is some(key) { raise_best(edit best, key, @stars) }
}

// It's none unless the cuts solve the crumb.
pub fn Attempt.win(self) -> Win? {
  claim (result is not none) == is_solved(@slices.pieces, @level.raisins, @level.bearers)
  claim if result is some(win) { identical(win.crumb, @crumb) and win.stars == @help.stars }

  // A win always counts for something, but never for as much as one that had less help.
  claim if result is some(win) {
    win.stars >= 1
      and (@hints_shown == 0 or win.stars == 1)
      and (not @wants_dots or not @charges_for_dots() or win.stars <= 2)
  }

  if not @level.is_won_by(@slices) { return none }
  Win { crumb: @crumb, stars: @help.stars }
}

spec fn Attempt.lets_move(self, gesture: Gesture) -> Bool {
  gesture.grip is some(grip) and grip.cut == @picked
}

// The cut that a move sets out to move or remove.
spec fn target_of(move: Move) -> Int? {
  match move {
    :drag(gesture) => gesture.grip?.cut
    :nudge(grip, _) => grip.cut
    :remove(cut) => cut
    else => none
  }
}

pub fn Attempt.make(edit self, move: Move) {
  // A drag never moves or removes a cut, unless it holds a grip of the one that's picked.
  claim if move is :drag(gesture) and not old @lets_move(gesture) {
    is_kept(old @slices.cuts, @slices.cuts)
  }

  // Moving or removing a cut never moves or removes one that was made before it.
  claim if target_of(move) is some(target) and 0 <= target < old @slices.cuts.size {
    is_kept(old @slices.cuts[..target], @slices.cuts)
  }

  // A drag that holds no grip is a stroke, just like those by which the level's hints were tried.
  claim if move is :drag(gesture) and gesture.grip is none {
    identical(@slices, gesture.guided_by(@hints()).applied_to(old @slices).slices)
      and @picked is none
  }

  // A hint that hasn't been paid for never changes where a stroke cuts.
  claim if move is :drag(gesture) and gesture.grip is none {
    identical(@slices, gesture.applied_to(old @slices).slices)
      or (@help.stars == 1 and any paid in 0..@hints_shown {
        identical(
          @slices,
          (Gesture { ..gesture, path: @level.solution.cuts[paid] }).applied_to(old @slices).slices,
        )
      })
  }

  // The cuts that a drag shows are the ones that it makes.
  claim if move is :drag(gesture) and (old self).preview(gesture) returns shown {
    @slices.cuts == shown.slices.cuts
  }

  claim if move is :pick(cut) { identical(self, Attempt { ..old self, picked: cut }) }
  claim if move is :remove(_) | :clear | :undo | :redo { @picked is none }

  Carving { slices, picked } = @tried(move)
  @picked = picked
  if slices.cuts != @slices.cuts {
    @steps.record(replace(edit @slices, slices), move is :nudge(_, _))
  }

  // A held key's step outlasts a pick here, though not in the kitchen.
  if move is not :nudge(_, _) | :pick(_) { @steps.end_held_step() }
  if move is :undo | :redo {
    if move is :undo { @steps.undo(edit @slices) } else { @steps.redo(edit @slices) }

    // A claim can't speak of what's inside the history.
    if @slices.whole != @level.solution.whole { panic("the history has another crumb's cuts") }
  }
}

pub fn Attempt.end_held_step(edit self) { @steps.end_held_step() }

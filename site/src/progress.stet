// What's kept in the browser between visits.
import storage
import ./attempt { Attempt, Win }
import ./levels/catalog { Crumb, Number }
import ./rules/bread_bin { BreadBin }
import ./rules/scores { LinkScores, Scores, Stars, best_for }
import ./rules/shelf { Shelf }

const bin_key = "cuts"

live numbered_scores = storage.slot("scores", Scores {})
live homemade_scores = storage.slot("homemade-scores", LinkScores {})
live shelf = storage.slot("homemade-shelf", Shelf {})
live bin = storage.slot(bin_key, BreadBin {}, shows_notice: false)

pub live shelved = @shelf.value.links

// The most stars won for the crumb that has this link. A homemade one is never a number.
pub fn stars(link: Str) -> Stars {
  number = link.to_int() else return best_for(@homemade_scores.value.best, link)
  best_for(@numbered_scores.value.best, number)
}

pub fn first_unsolved() -> Crumb {
  :numbered(Number.of(scores.first_unsolved(@numbered_scores.value.best)) else 1)
}

pub fn record(win: Win) {
  match win.crumb {
    :numbered(_) => @numbered_scores.change(it => win.add_to(edit it.best))
    :homemade(_) => @homemade_scores.change(it => win.add_to(edit it.best))
  }
}

pub fn shelve(link: Str) { @shelf.change(it => it.add(link)) }

pub fn resume(crumb: Crumb) -> Attempt { Attempt.resumed(crumb, @bin.value) }

// A tab that was asleep hasn't heard what the others have kept.
pub fn catch_up() { @bin.read_again() }

// Whether another page has kept different cuts for this crumb, or has had more help with them.
pub fn has_overtaken(attempt: Attempt) -> Bool {
  catch_up()
  kept = @bin.value.find(attempt.crumb.link()) else return false
  kept.cuts != attempt.slices.aims() or kept.help.stars < attempt.help.stars
}

// If a save fails, what was kept before it is out of date, and mustn't come back.
pub fn keep_cuts(attempt: Attempt) {
  changed = attempt.unfinished()
  @bin.change(it => it.keep(changed))
  if @bin.has_failed { forget_cuts(attempt.crumb) }
}

pub fn keep_help(attempt: Attempt) {
  helped = attempt.unfinished()
  @bin.change(it => it.charge(helped))
  if @bin.has_failed { forget_cuts(attempt.crumb) }
}

// A browser that's full should still take a shorter text. If it doesn't, the whole bin has to go.
pub fn forget_cuts(crumb: Crumb) {
  @bin.change(it => it.forget(crumb.link()))
  if @bin.has_failed { _ = Storage.set(:local, bin_key, none) }
}

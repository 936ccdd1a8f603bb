// What's kept in the browser between visits.
import storage
import ./attempt { Attempt, Win }
import ./levels/catalog { Crumb }
import ./rules/bread_bin { BreadBin }
import ./rules/scores { LinkScores, Scores, Stars }
import ./rules/shelf { Shelf }

live saved = storage.slot("scores", Scores {})
live saved_by_link = storage.slot("homemade-scores", LinkScores {})
live shelf = storage.slot("homemade-shelf", Shelf {})
live bin = storage.slot("cuts", BreadBin {}, shows_notice: false)

pub live scores = @saved.value
pub live link_scores = @saved_by_link.value
pub live shelved = @shelf.value.links

pub fn stars(crumb: Crumb) -> Stars {
  match crumb {
    :numbered(number) => @scores.stars(number)
    :homemade(homemade) => @link_scores.stars(homemade.link)
  }
}

pub fn record(win: Win) {
  match win.crumb {
    :numbered(_) => @saved.change(it => win.add_to(edit it))
    :homemade(_) => @saved_by_link.change(it => win.add_to_links(edit it))
  }
}

pub fn shelve(link: Str) { @shelf.change(it => it.add(link)) }

pub fn resume(crumb: Crumb) -> Attempt { Attempt.resumed(crumb, @bin.value) }

pub fn keep_cuts(attempt: Attempt) {
  changed = attempt.unfinished()
  @bin.change(it => it.keep(changed))
}

pub fn keep_help(attempt: Attempt) {
  helped = attempt.unfinished()
  @bin.change(it => it.charge(helped))
}

pub fn forget_cuts(crumb: Crumb) { @bin.change(it => it.forget(crumb.link())) }

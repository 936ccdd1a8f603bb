// Keeps the crumb in play in step with the address. address.stet says which crumb that is, and this
// says when it's opened anew.
import browser
import router
import ./address
import ./attempt { Attempt }
import ./cutting
import ./levels/catalog { Crumb }
import ./lifting
import ./progress
import ./puzzle

// The pantry, Bake and Next crumb all go by a link.
type Arrival = by_link | by_back_or_forward

// Where the crumb in play has been since the last arrival. It's stale if the browser has had the
// page asleep, or if the page loaded in the kitchen, so that nobody has seen it yet.
type Whereabouts = on_show | behind_kitchen | stale

var whereabouts = if address.is_kitchen { Whereabouts.stale } else { :on_show }

task follow_links {
  restart on router.url

  if router.arrival != :back_forward { arrive(:by_link) }
}

// Back and Forward needn't change the address. They can also wake a page that the browser had put
// to sleep, just as it was left.
task follow_history {
  window.on_popstate(_ => arrive(:by_back_or_forward))
  window.on_pageshow(event => {
    if not event.persisted { return }
    @whereabouts = :stale
    arrive(:by_back_or_forward)
  })

  // As the page is left, the router writes its own notes over ours.
  window.on_beforeunload(_ => address.note_if_unnamed(puzzle.crumb))
}

fn arrive(arrival: Arrival) {
  if address.is_kitchen {
    if @whereabouts == :on_show { @whereabouts = :behind_kitchen }
    return
  }

  wanted = address.wanted()
  if wanted != puzzle.crumb or is_opened_again(arrival) { open_as_kept(wanted) }
  @whereabouts = :on_show
  record_visit()
}

// This is for an address that asks for the crumb that's already in play.
fn is_opened_again(arrival: Arrival) -> Bool {
  match (@whereabouts, arrival) {
    (:stale, _) => true
    (_, :by_link) => false

    // Back and Forward open a crumb as a reload does. From the kitchen, that's only to catch up.
    (:on_show, :by_back_or_forward) => true
    (:behind_kitchen, :by_back_or_forward) => progress.has_overtaken(puzzle.current)
  }
}

// This follows every arrival at a crumb, whether or not it was opened anew.
fn record_visit() {
  if address.is_broken { puzzle.mark_as_stand_in() }
  if address.named is some(:homemade(homemade)) { progress.shelve(homemade.link) }
  address.note_if_unnamed(puzzle.crumb)
  address.name_if_from_oven(puzzle.crumb)
}

// It has whatever cuts any tab kept for it last. Neither this nor `open_uncut` changes the address.
pub fn open_as_kept(crumb: Crumb) {
  progress.catch_up()
  put_on_board(progress.resume(crumb))
}

pub fn open_uncut(crumb: Crumb) { put_on_board(Attempt(crumb)) }

fn put_on_board(take attempt: Attempt) {
  @whereabouts = :on_show
  puzzle.reset(attempt)
  cutting.pointer.cancel()
  lifting.reset()
}

// Takes the player from one step to the next, and from one crumb to the next.
import browser
import router
import ./attempt { Attempt }
import ./baking
import ./cutting
import ./levels/catalog { Crumb }
import ./lifting
import ./progress
import ./puzzle
import ./trail

// Whether the crumb in play has to be opened again before it's shown. A page that opens in the
// kitchen has one that nobody has seen, whose cuts may since have changed in another tab.
var is_stale = baking.is_open

// Whether the address was the kitchen's when it was last followed.
var was_in_kitchen = baking.is_open

task follow_address {
  restart on router.url

  if router.arrival != :back_forward { arrive(is_return: false) }
}

// Back and Forward needn't change the address. They can also wake a page that the browser had put
// to sleep, just as it was left.
task follow_history {
  window.on_popstate(_ => arrive(is_return: true))
  window.on_pageshow(event => {
    if not event.persisted { return }
    @is_stale = true
    arrive(is_return: true)
  })

  // As the page is left, the router writes its own notes over ours.
  window.on_beforeunload(_ => note_crumb())
}

fn note_crumb() {
  if not baking.is_open and puzzle.addressed is none { trail.note(puzzle.crumb.link()) }
}

fn arrive(is_return: Bool) {
  is_from_kitchen = replace(edit @was_in_kitchen, baking.is_open)
  if baking.is_open { return }

  // A return opens the crumb as a reload does. From the kitchen, it only does so to catch up.
  is_reopened = is_return and (not is_from_kitchen or progress.has_overtaken(puzzle.current))
  if puzzle.wanted() != puzzle.crumb or @is_stale or is_reopened { resume(puzzle.wanted()) }
  if puzzle.is_link_broken { puzzle.mark_as_stand_in() }
  if puzzle.addressed is some(:homemade(homemade)) { progress.shelve(homemade.link) }
  note_crumb()

  // The oven's crumbs invite the player to share the address, so it has to name them.
  if puzzle.crumb is :numbered(number) and number > catalog.book_size and puzzle.addressed is none {
    router.replace("?crumb={number}")
  }
}

// A board that has gone never hears that the pointer was let go. Nor should the kitchen still be
// explaining an old refusal when the baker comes back.
task let_go {
  restart on baking.is_open

  cutting.pointer.cancel()
  baking.make(:knife(:pick(none)))
}

// It starts afresh, even if the very same crumb was being played before.
pub fn bake() {
  crumb = Crumb.homemade(baking.baked() else panic("it isn't ready to bake"))
  progress.forget_cuts(crumb)
  start(crumb)
  go_to(crumb)
}

pub fn go_to(crumb: Crumb) { follow(crumb.link()) }

pub fn follow(link: Str) {
  if link == puzzle.crumb.link() and lifting.is_won { resume(puzzle.crumb) }
  if puzzle.addressed?.link() != link { router.push("?crumb={link}") }
}

pub fn start(crumb: Crumb) { play(Attempt(crumb)) }

fn resume(crumb: Crumb) {
  progress.catch_up()
  play(progress.resume(crumb))
}

fn play(take attempt: Attempt) {
  @is_stale = false
  puzzle.reset(attempt)
  cutting.pointer.cancel()
  lifting.reset()
}

// Takes whichever step is next: standing up, going back to cutting, or the next crumb.
pub fn go_on() {
  if not lifting.is_decided {
    lifting.stand_up()
  } else if lifting.is_won {
    go_to(match puzzle.crumb {
      :numbered(number) => :numbered(catalog.after(number))
      :homemade(_) => puzzle.first_unsolved()
    })
  } else {
    lifting.crouch()
  }
}

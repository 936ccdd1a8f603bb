// Takes the player from one step to the next, and from one crumb to the next.
import router
import ./attempt { Attempt }
import ./baking
import ./cutting
import ./levels/catalog { Crumb }
import ./lifting
import ./progress
import ./puzzle

// A page that opens in the kitchen has a crumb that nobody has seen, whose cuts may since have
// changed in another tab.
var is_unseen = baking.is_open

task follow_address {
  run while not baking.is_open
  restart on puzzle.addressed, puzzle.is_link_broken

  if puzzle.wanted() != puzzle.crumb or @is_unseen { resume(puzzle.wanted()) }
  if puzzle.is_link_broken { puzzle.mark_as_stand_in() }
  if puzzle.addressed is some(:homemade(homemade)) { progress.shelve(homemade.link) }

  // The oven's crumbs invite the player to share the address, so it has to name them.
  if puzzle.crumb is :numbered(number) and number > catalog.book_size and puzzle.addressed is none {
    router.replace("?crumb={number}")
  }
}

// A board that has gone never hears that the pointer was let go. Nor should the kitchen still be
// explaining an old refusal when the baker comes back.
task let_go {
  restart on baking.is_open

  cutting.cancel_drag()
  baking.make(:pick(none))
}

// It starts afresh, even if the very same crumb was being played before.
pub fn bake() {
  crumb = Crumb.homemade(baking.baked() else panic("it isn't ready to bake"))
  progress.forget_cuts(crumb)
  start(crumb)
  go_to(crumb)
}

pub fn go_to(crumb: Crumb) { follow(crumb.link()) }

pub fn follow(link: Str) {
  if link == puzzle.crumb.link() and lifting.is_won { resume(puzzle.crumb) }
  if puzzle.addressed?.link() != link { router.push("?crumb={link}") }
}

pub fn start(crumb: Crumb) { play(Attempt(crumb)) }

fn resume(crumb: Crumb) {
  progress.catch_up()
  play(progress.resume(crumb))
}

fn play(take attempt: Attempt) {
  @is_unseen = false
  puzzle.reset(attempt)
  cutting.cancel_drag()
  lifting.reset()
}

// Takes whichever step is next: standing up, going back to cutting, or the next crumb.
pub fn go_on() {
  if not lifting.is_decided {
    lifting.stand_up()
  } else if lifting.is_won {
    go_to(match puzzle.crumb {
      :numbered(number) => :numbered(catalog.after(number))
      :homemade(_) => puzzle.first_unsolved()
    })
  } else {
    lifting.crouch()
  }
}

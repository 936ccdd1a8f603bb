// Takes the player from one step to the next, and from one crumb to the next.
import ./address
import ./baking
import ./cutting
import ./levels/catalog { Crumb }
import ./lifting
import ./opening
import ./progress
import ./puzzle

// A board that has gone never hears that the pointer was let go. Nor should the kitchen still be
// explaining an old refusal when the baker comes back.
task let_go {
  restart on address.is_kitchen

  cutting.pointer.cancel()
  baking.make(:knife(:pick(none)))
}

// It starts afresh, even if the very same crumb was being played before.
pub fn bake() {
  crumb = Crumb.homemade(baking.baked() else panic("it isn't ready to bake"))
  progress.forget_cuts(crumb)
  opening.open_uncut(crumb)
  address.go_to(crumb.link())
}

// Choosing the crumb that's in play leaves it as it stands, unless it's been won.
pub fn choose_crumb(link: Str) {
  if link == puzzle.crumb.link() and lifting.is_won { opening.open_as_kept(puzzle.crumb) }
  address.go_to(link)
}

pub fn play_again() { opening.open_uncut(puzzle.crumb) }

// Takes whichever step is next: standing up, going back to cutting, or the next crumb.
pub fn go_on() {
  if not lifting.is_decided {
    lifting.stand_up()
  } else if lifting.is_won {
    choose_crumb(next_crumb().link())
  } else {
    lifting.crouch()
  }
}

fn next_crumb() -> Crumb {
  match puzzle.crumb {
    :numbered(number) => :numbered(catalog.after(number))
    :homemade(_) => progress.first_unsolved()
  }
}

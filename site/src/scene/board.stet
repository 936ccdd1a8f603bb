// The picture of the game.
import ../cutting
import ../lifting
import ../pointer { Press }
import ../puzzle
import ./crumb
import ./cuts { Cuts }
import ./frame { Frame }
import ./meadow
import ./load { Load }
import ./marks { Marks }
import ./parade
import ./village

fn press(press: Press) {
  if lifting.is_standing {
    if lifting.is_decided and not lifting.is_won { lifting.crouch() }
    return
  }

  cutting.pointer.press(press)
}

pub view Board() {
  // The view only pulls back if there's someone to follow home.
  live is_anyone_leaving = cutting.verdicts.any(verdict => verdict.fate is :carried(_))
  live zoom = if @is_anyone_leaving { parade.zoom(lifting.seconds) } else { 1.0 }

  <Frame dough={puzzle.recipe.dough} pointer={cutting.pointer} zoom={@zoom} on.press={press(value)}>
    <crumb.Surface whole={puzzle.level.solution.whole} raisins={puzzle.level.raisins}/>
    <meadow.Ground/>
    <village.Lanes/>
    <meadow.Plants/>
    <village.Homes/>
    <Load/>
    if not lifting.is_standing {
      <Marks/>
      <Cuts/>
    }
  </Frame>
}

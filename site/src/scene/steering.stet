// Giving a grip or a filling the focus, and what the keys then do to it.
import ../rules/gesture { Grip }
import ../rules/plane { Point }

pub fn grip_id(grip: Grip) -> HtmlName { "grip-{grip.cut}-{grip.part.name}" }
pub fn filling_id(number: Int) -> HtmlName { "filling-{number}" }

pub fn focus_cut(cut: Int) { Window.focus(grip_id(Grip { cut, part: :middle })) }
pub fn focus_filling(number: Int) { Window.focus(filling_id(number)) }

// `begin` says that any nudges which follow are another key's, and so another step to undo.
pub type Steer = begin | nudge(shift: Point) | remove

pub fn steers(event: KeyEvent) -> List<Steer> {
  var found = List<Steer>()

  // A press that moves nothing counts too, since its repeats may.
  if event.key.starts_with("Arrow") and not event.repeat { found.push(:begin) }
  if event.alt or event.ctrl or event.meta { return found }
  step = if event.shift { 200 } else { 40 }
  match event.key {
    "ArrowLeft" => found.push(:nudge(Point(-step, 0)))
    "ArrowRight" => found.push(:nudge(Point(step, 0)))
    "ArrowUp" => found.push(:nudge(Point(0, -step)))
    "ArrowDown" => found.push(:nudge(Point(0, step)))
    "Delete" | "Backspace" if not event.repeat => found.push(:remove)
    else => return found
  }

  event.prevent_default()
  found
}

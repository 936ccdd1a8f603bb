// What the keys do to a grip or a filling that has the focus.
import ../rules/plane { Point }

// `begin` says that any nudges which follow are another key's, and so another step to undo.
pub type Steer = begin | nudge(shift: Point) | remove

pub fn steers(event: KeyEvent) -> List<Steer> {
  var found = List<Steer>()

  // A press that moves nothing counts too, since its repeats may.
  if event.key.starts_with("Arrow") and not event.repeat { found.push(:begin) }
  if event.alt or event.ctrl or event.meta { return found }
  step = if event.shift { 200 } else { 40 }
  match event.key {
    "ArrowLeft" => found.push(:nudge(Point(-step, 0)))
    "ArrowRight" => found.push(:nudge(Point(step, 0)))
    "ArrowUp" => found.push(:nudge(Point(0, -step)))
    "ArrowDown" => found.push(:nudge(Point(0, step)))
    "Delete" | "Backspace" if not event.repeat => found.push(:remove)
    else => return found
  }

  event.prevent_default()
  found
}

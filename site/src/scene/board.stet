// The picture of the game.
import ../cutting
import ../puzzle
import ../lifting
import ../rules/plane { Point, rounded }
import ./crumb
import ./cuts { Cuts }
import ./meadow
import ./load { Load }
import ./marks { Marks }
import ./parade
import ./village

// This much is always in view, with the origin in the middle. A larger window shows more meadow.
const width = 9200
const height = 7800

// The board is scaled to fit its element, and centered in it.
fn units_per_pixel(event: PointerEvent) -> F64 {
  max(F64(width) / max(event.width, 1.0), F64(height) / max(event.height, 1.0))
}

fn point_of(event: PointerEvent) -> Point {
  scale = units_per_pixel(event)
  (x, y) = (event.x - event.width / 2.0, event.y - event.height / 2.0)

  // A drag can go far outside a small board.
  limit = 10.0 * F64(width)
  rounded((x * scale).clamp(-limit, limit), (y * scale).clamp(-limit, limit))
}

fn press(event: PointerEvent) {
  if event.button != 0 { return }
  if lifting.is_standing {
    if lifting.is_decided and not lifting.is_won { lifting.crouch() }
    return
  }

  pixels = if event.touch { 18.0 } else { 12.0 }
  reach = max(170, (pixels * units_per_pixel(event)).to_int_clamped(0, width))
  cutting.press(event.id, point_of(event), reach)
}

pub view Board() {
  // The view only pulls back if there's someone to follow home.
  live is_anyone_leaving = cutting.verdicts.any(verdict => verdict.fate is :carried(_))
  live zoom = if @is_anyone_leaving { parade.zoom(lifting.seconds) } else { 1.0 }

  <svg
    class="board dough-{puzzle.recipe.dough.name}"
    viewBox="{-width / 2} {-height / 2} {width} {height}"
    role="group"
    aria-label="The crumb, from above"
    on.pointerdown={press(event)}
    on.pointermove={cutting.move(event.id, point_of(event))}
    on.pointerup={cutting.release(event.id)}
    on.pointercancel={cutting.lose(event.id)}
  >
    <crumb.Surface level={puzzle.level}/>
    <g class="camera" transform="scale({@zoom.to_fixed(4)})">
      <meadow.Ground/>
      <village.Lanes/>
      <meadow.Plants/>
      <village.Homes/>
      <Load/>
      if not lifting.is_standing {
        <Marks/>
        <Cuts/>
      }
    </g>
  </svg>
}

// The picture of the game.
import ../cutting
import ../levels/recipe { Dough }
import ../puzzle
import ../lifting
import ../rules/plane { Point, rounded }
import ./crumb
import ./cuts { Cuts }
import ./meadow
import ./load { Load }
import ./marks { Marks }
import ./parade
import ./village

// This much is always in view, with the origin in the middle. A larger window shows more meadow.
const width = 9200
const height = 7800

// The board is scaled to fit its element, and centered in it.
fn units_per_pixel(event: PointerEvent) -> F64 {
  max(F64(width) / max(event.width, 1.0), F64(height) / max(event.height, 1.0))
}

pub fn point_of(event: PointerEvent) -> Point {
  scale = units_per_pixel(event)
  (x, y) = (event.x - event.width / 2.0, event.y - event.height / 2.0)

  // A drag can go far outside a small board.
  limit = 10.0 * F64(width)
  rounded((x * scale).clamp(-limit, limit), (y * scale).clamp(-limit, limit))
}

// How near the pointer has to come to a grip, a cut or a hint.
pub fn reach_of(event: PointerEvent) -> Int {
  pixels = if event.touch { 18.0 } else { 12.0 }
  max(170, (pixels * units_per_pixel(event)).to_int_clamped(0, width))
}

pub view Frame(dough: Dough, zoom: F64 = 1.0, children: view(), ...svg) {
  <svg
    class="board dough-{dough.name}"
    viewBox="{-width / 2} {-height / 2} {width} {height}"
    role="group"
    aria-label="The crumb, from above"
    ...
  >
    <g class="camera" transform="scale({zoom.to_fixed(4)})">children()</g>
  </svg>
}

fn press(event: PointerEvent) {
  if event.button != 0 { return }
  if lifting.is_standing {
    if lifting.is_decided and not lifting.is_won { lifting.crouch() }
    return
  }

  cutting.press(event.id, point_of(event), reach_of(event))
}

pub view Board() {
  // The view only pulls back if there's someone to follow home.
  live is_anyone_leaving = cutting.verdicts.any(verdict => verdict.fate is :carried(_))
  live zoom = if @is_anyone_leaving { parade.zoom(lifting.seconds) } else { 1.0 }

  <Frame
    dough={puzzle.recipe.dough}
    zoom={@zoom}
    on.pointerdown={press(event)}
    on.pointermove={cutting.move(event.id, point_of(event))}
    on.pointerup={cutting.release(event.id)}
    on.pointercancel={cutting.lose(event.id)}
  >
    <crumb.Surface whole={puzzle.level.solution.whole} raisins={puzzle.level.raisins}/>
    <meadow.Ground/>
    <village.Lanes/>
    <meadow.Plants/>
    <village.Homes/>
    <Load/>
    if not lifting.is_standing {
      <Marks/>
      <Cuts/>
    }
  </Frame>
}

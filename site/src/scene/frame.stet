// The SVG element that play and the kitchen are drawn in, which turns pixels into the board's
// units.
import ../levels/recipe { Dough }
import ../pointer { Press, tracker }
import ../rules/plane { Point, rounded }

// This much is always in view, with the origin in the middle. A larger window shows more meadow.
const width = 9200
const height = 7800

// The board is scaled to fit its element, and centered in it.
fn units_per_pixel(event: PointerEvent) -> F64 {
  max(F64(width) / max(event.width, 1.0), F64(height) / max(event.height, 1.0))
}

fn point_of(event: PointerEvent) -> Point {
  scale = units_per_pixel(event)
  (x, y) = (event.x - event.width / 2.0, event.y - event.height / 2.0)

  // A drag can go far outside a small board.
  limit = 10.0 * F64(width)
  rounded((x * scale).clamp(-limit, limit), (y * scale).clamp(-limit, limit))
}

fn reach_of(event: PointerEvent) -> Int {
  pixels = if event.touch { 18.0 } else { 12.0 }
  max(170, (pixels * units_per_pixel(event)).to_int_clamped(0, width))
}

// The caller passes on each press that should begin a drag, and the rest of it goes to `pointer`.
pub view Frame(dough: Dough, pointer: tracker, zoom: F64 = 1.0, children: view(), on.press: Press) {
  <svg
    class="board dough-{dough.name}"
    viewBox="{-width / 2} {-height / 2} {width} {height}"
    role="group"
    aria-label="The crumb, from above"
    on.pointerdown={
      if event.button == 0 {
        on.press(Press { pointer: event.id, point: point_of(event), reach: reach_of(event) })
      }
    }
    on.pointermove={pointer.move(event.id, point_of(event))}
    on.pointerup={pointer.release(event.id)}
    on.pointercancel={pointer.lose(event.id)}
  >
    <g class="camera" transform="scale({zoom.to_fixed(4)})">children()</g>
  </svg>
}

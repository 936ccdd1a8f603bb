// The grips on the picked cut, and the stroke that's being drawn.
import ../cutting
import ../puzzle
import ../rules/gesture { Grip, Part, grip_point }
import ../rules/plane { Edge, Point }
import ./paths { moved_to, segment }

pub view Cuts() {
  // This takes the focus from a grip that's hidden or gone, so that Tab leads back to the grips.
  <g id="cuts" class="cuts" tabindex="-1" role="group" aria-label="Cuts">
    if cutting.gesture is some(gesture) and gesture.grip is none {
      <path class="stroke" d={segment(gesture.guided_by(puzzle.hints).path)}/>
    } else if puzzle.crumb is :numbered(1) and cutting.slices.cuts.is_empty() {
      <Demonstration/>
    } else {
      for cut, edge in cutting.slices.cuts key cut {
        for part in Part.all { <Handle grip={Grip { cut, part }} edge={edge}/> }
      }
    }
  </g>
}

// Shows a newcomer what to do, though not quite where.
view Demonstration() {
  <g class="demonstration" aria-hidden="true">
    <path d="M700-3100V3100"/>
    <circle cx="700" cy="-3100" r="130"/>
    <text x="700" y="-3350">"Drag to cut"</text>
  </g>
}

fn steer(grip: Grip, event: KeyEvent) {
  // A press that moves nothing counts too, since its repeats may.
  if event.key.starts_with("Arrow") and not event.repeat { puzzle.end_held_step() }
  if event.alt or event.ctrl or event.meta { return }
  step = if event.shift { 200 } else { 40 }
  match event.key {
    "ArrowLeft" => cutting.nudge(grip, Point(-step, 0))
    "ArrowRight" => cutting.nudge(grip, Point(step, 0))
    "ArrowUp" => cutting.nudge(grip, Point(0, -step))
    "ArrowDown" => cutting.nudge(grip, Point(0, step))
    "Delete" | "Backspace" if not event.repeat => cutting.remove(grip.cut)
    else => return
  }

  event.prevent_default()
}

// Every cut has its handles, for Tab to reach, but only the picked cut's can be seen or pressed.
view Handle(grip: Grip, edge: Edge) {
  var has_focus = false
  live is_picked = cutting.picked == grip.cut
  live degrees = edge.from.angle_to(edge.to).to_degrees().to_fixed(1)

  task give_up_focus {
    run while @has_focus and not @is_picked

    Window.focus("cuts")
  }

  <g
    id="grip-{grip.cut}-{grip.part.name}"
    tabindex="0"
    role="button"
    aria-roledescription="grip, moved by the arrow keys"
    aria-label="Cut {grip.cut + 1}, {grip.part.name}"
    on.keydown={steer(grip, event)}
    on.focus={
      // A key may have gone down while the focus was elsewhere.
      puzzle.end_held_step()
      cutting.pick(grip.cut)
      @has_focus = true
    }
    on.blur={@has_focus = false}
    class.picked={@is_picked}
    class="grip grip-{grip.part.name}"
    class.held={@is_picked and cutting.gesture?.grip?.part == grip.part}
    transform="{moved_to(grip_point(edge, grip.part))} rotate({@degrees})"
  >
    <circle class="reach" r="170"/>
    if @is_picked { <Knob part={grip.part}/> }
  </g>
}

view Knob(part: Part) {
  if part == :middle {
    <rect class="knob" x="-70" y="-125" width="140" height="250" rx="70"/>
    <path class="arrows" d="M-30-40 0-75 30-40M-30 40 0 75 30 40"/>
  } else {
    <circle class="knob" r="85"/>
  }
}

// The grips on the picked cut, and the stroke that's being drawn.
import ../cutting
import ../puzzle
import ../rules/gesture { Gesture, Grip, Part, grip_point }
import ../rules/moves { Move }
import ../rules/plane { Edge }
import ./paths { moved_to, segment }
import ./steering { Steer, grip_id, steers }

pub view Cuts() {
  if puzzle.crumb is :numbered(1) and cutting.slices.cuts.is_empty() and cutting.gesture is none {
    <Demonstration/>
  }
  <Grips
    cuts={cutting.slices.cuts}
    picked={cutting.picked}
    gesture={cutting.gesture?.guided_by(puzzle.hints)}
    on.move={cutting.steer(value)}
    on.new_step={puzzle.end_held_step()}
  />
}

// `on.move` hears what the keys and the focus do. After `on.new_step`, a nudge is another key's.
pub view Grips(cuts: [Edge], picked: Int?, gesture: Gesture?, on.move: Move, on.new_step) {
  fn steer(grip: Grip, order: Steer) {
    match order {
      :begin => on.new_step()
      :nudge(shift) => on.move(:nudge(grip, shift))
      :remove => on.move(:remove(grip.cut))
    }
  }

  // This takes the focus from a grip that's hidden or gone, so that Tab leads back to the grips.
  <g id="cuts" class="cuts" tabindex="-1" role="group" aria-label="Cuts">
    if gesture is some(stroke) and stroke.grip is none {
      <path class="stroke" d={segment(stroke.path)}/>
    } else {
      for cut, edge in cuts key cut {
        for part in Part.all {
          <Handle
            grip={Grip { cut, part }}
            edge={edge}
            is_picked={picked == cut}
            is_held={picked == cut and gesture?.grip?.part == part}
            on.pick={on.move(:pick(cut))}
            on.steer={steer(Grip { cut, part }, value)}
          />
        }
      }
    }
  </g>
}

// Shows a newcomer what to do, though not quite where.
view Demonstration() {
  <g class="demonstration" aria-hidden="true">
    <path d="M700-3100V3100"/>
    <circle cx="700" cy="-3100" r="130"/>
    <text x="700" y="-3350">"Drag to cut"</text>
  </g>
}

// Every cut has its handles, for Tab to reach, but only the picked cut's can be seen or pressed.
view Handle(grip: Grip, edge: Edge, is_picked: Bool, is_held: Bool, on.pick, on.steer: Steer) {
  var has_focus = false
  live degrees = edge.from.angle_to(edge.to).to_degrees().to_fixed(1)

  task give_up_focus {
    run while @has_focus and not is_picked

    Window.focus("cuts")
  }

  <g
    id={grip_id(grip)}
    tabindex="0"
    role="button"
    aria-roledescription="grip, moved by the arrow keys"
    aria-label="Cut {grip.cut + 1}, {grip.part.name}"
    on.keydown={for order in steers(event) { on.steer(order) }}
    on.focus={
      // A key may have gone down while the focus was elsewhere.
      on.steer(:begin)
      on.pick()
      @has_focus = true
    }
    on.blur={@has_focus = false}
    class.picked={is_picked}
    class="grip grip-{grip.part.name}"
    class.held={is_held}
    transform="{moved_to(grip_point(edge, grip.part))} rotate({@degrees})"
  >
    <circle class="reach" r="170"/>
    if is_picked { <Knob part={grip.part}/> }
  </g>
}

view Knob(part: Part) {
  if part == :middle {
    <rect class="knob" x="-70" y="-125" width="140" height="250" rx="70"/>
    <path class="arrows" d="M-30-40 0-75 30-40M-30 40 0 75 30 40"/>
  } else {
    <circle class="knob" r="85"/>
  }
}

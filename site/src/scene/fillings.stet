// The handles on the kitchen's fillings. The fillings themselves are part of the crumb's surface.
import ../baking
import ../levels/design { Filling }
import ../rules/plane { Point }
import ./crumb { Raisin }
import ./paths { moved_to }
import ./steering { Steer, filling_id, steers }

pub view Fillings() {
  live fillings = baking.settled.fillings

  // This takes the focus when a filling goes, so that it doesn't pass unseen to the next one.
  <g
    class="fillings"
    class.in_reach={baking.tool is not none}
    tabindex="-1"
    role="group"
    aria-label="Fillings"
  >
    <g key={@fillings.size}>
      for i, filling in @fillings key i { <Handle number={i} filling={filling}/> }
    </g>
  </g>
}

fn steer(number: Int, order: Steer) {
  match order {
    :begin => baking.end_held_step()
    :nudge(shift) => baking.steer(:nudge_filling(number, shift))
    :remove => baking.steer(:remove_filling(number))
  }
}

view Handle(number: Int, filling: Filling) {
  live shift = if baking.carried is some((held, shift)) and held == number {
    some(shift)
  } else {
    none
  }

  live center = filling.center.plus(@shift else Point(0, 0))
  live is_placed = baking.draft.fillings.has(Filling { ..filling, center: @center })

  <g
    id={filling_id(number)}
    tabindex="0"
    role="button"
    aria-roledescription="filling, moved by the arrow keys"
    aria-label="Filling {number + 1}, {filling.kind.title.lower_ascii()}"
    on.keydown={for order in steers(event) { steer(number, order) }}
    on.focus={steer(number, :begin)}
    class="filling"
    class.held={@shift is not none}
    class.refused={@shift is not none and baking.refusal is not none}
    transform={moved_to(@center)}
  >
    // One that wouldn't stay where it's held still follows the pointer, faintly.
    if not @is_placed {
      <g class="faint">
        if filling.kind == :raisin {
          <Raisin raisin={(Filling { ..filling, center: Point(0, 0) }).oval()}/>
        } else {
          <circle r={filling.kind.radius}/>
        }
      </g>
    }
    <circle class="halo" r={filling.kind.radius + 60}/>
  </g>
}

// The handles on the kitchen's fillings. The fillings themselves are part of the crumb's surface.
import ../baking
import ../levels/design { Filling }
import ./crumb { Raisin }
import ./paths { moved_to }
import ../rules/plane { Point }

pub view Fillings() {
  <g class="fillings" class.in_reach={baking.tool is not none}>
    for i, filling in baking.settled.fillings key i { <Handle number={i} filling={filling}/> }
  </g>
}

view Handle(number: Int, filling: Filling) {
  live shift = if baking.carried is some((held, shift)) and held == number { some(shift) } else { none }
  live center = filling.center.plus(@shift else Point(0, 0))
  live is_placed = baking.loaf.fillings.has(Filling { ..filling, center: @center })

  <g
    id="filling-{number}"
    class="filling"
    class.held={@shift is not none}
    class.refused={@shift is not none and baking.refusal is not none}
    transform={moved_to(@center)}
  >
    // One that wouldn't stay where it's held still follows the pointer, faintly.
    if not @is_placed {
      <g class="faint">
        if filling.kind == :raisin {
          <Raisin raisin={(Filling { ..filling, center: Point(0, 0) }).oval()}/>
        } else {
          <circle r={filling.kind.radius}/>
        }
      </g>
    }
    <circle class="halo" r={filling.kind.radius + 60}/>
  </g>
}

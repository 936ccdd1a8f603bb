// The dots that show where pieces balance, and the hints that show where to cut.
import ../cutting
import ../puzzle
import ../lifting
import ../rules/plane { Edge, Point }
import ../rules/verdict { Verdict, head_radius }
import ./paths { moved_to, segment }

pub view Marks() {
  for i, cut in puzzle.hints key i {
    <path class="hint" d={segment(cut)}/>
  }
  if puzzle.shows_dots {
    <g class="marks">
      for i, verdict in cutting.verdicts key i { <Mark verdict={verdict}/> }
    </g>
  } else if lifting.last is some(lift) {
    <g class="marks" class.stale={lift.cuts != cutting.slices.cuts}>
      for i, verdict in lift.verdicts key i { <Mark verdict={verdict}/> }
    </g>
  }
}

view Mark(verdict: Verdict) {
  match verdict.fate {
    :carried(i) => <circle
      class="balanced"
      transform={moved_to(puzzle.level.bearers[i])}
      r={head_radius + 30}
    />
    :tipped(i) => <path class="pull" d={segment(tether(puzzle.level.bearers[i], verdict.balance))}/>
    :shared | :left_over => {}
  }
  <Dot at={verdict.balance}/>
}

// From the edge of a head to the balance point that has missed it.
fn tether(bearer: Point, balance: Point) -> Edge {
  Edge(bearer.toward(bearer.angle_to(balance), F64(head_radius)), balance)
}

// This is the engineer's sign for a center of mass.
pub view Dot(at: Point) {
  <g class="dot" transform={moved_to(at)}>
    <circle r="72"/>
    <path d="M0 0V-72A72 72 0 0 1 72 0H-72A72 72 0 0 0 0 72z"/>
  </g>
}

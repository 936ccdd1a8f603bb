// The toadstools that the villagers live in, and the lanes that lead to them.
import ../cutting
import ../puzzle
import ../lifting
import ../rules/plane { Edge, Point }
import ./parade
import ./paths { moved_to }
import ./villager { Villager }

pub live routes = parade.routes(puzzle.level.bearers)

live homes = @routes.map(route => route.home)
live has_arrived = parade.walk(lifting.seconds) > 0.9

pub view Lanes() {
  for i, home in @homes key i {
    bend = Edge(Point(0, 0), home).middle().toward(home.angle_to(Point(0, 0)) + 1.5, 900.0)
    <path class="lane" d="M0 0Q{bend.x} {bend.y} {home.x} {home.y + 800}"/>
  }
  <ellipse class="green" rx="2600" ry="2200"/>
}

pub view Homes() {
  for i, home in @homes key i {
    is_fed = @has_arrived and cutting.verdicts.any(verdict => verdict.fate == :carried(i))
    <g class="home" class.fed={is_fed} transform="{moved_to(home)} scale(11)">
      <Toadstool color={Villager.all[i].color}/>
      if is_fed { <Hearts/> }
    </g>
  }
}

view Toadstool(color: Literal) {
  <ellipse class="shade" cx="8" cy="80" rx="88" ry="22"/>
  <path class="stalk" d="M-46-10Q-66 50-52 80q52 16 104 0Q66 50 46-10z"/>
  <path class="door" d="M-30 85V52a18 20 0 0 1 36 0v35z"/>
  <circle class="window" cx="30" cy="42" r="12"/>
  <path class="cap" d="M-102 4C-98-104 98-104 102 4Q0 34-102 4z" fill={color}/>
  <ellipse class="spot" cx="-54" cy="-18" rx="17" ry="14"/>
  <ellipse class="spot" cx="2" cy="-50" rx="20" ry="13"/>
  <ellipse class="spot" cx="56" cy="-14" rx="15" ry="14"/>
  <ellipse class="spot" cx="4" cy="-4" rx="10" ry="8"/>
}

view Hearts() {
  for x in [-112, 118] {
    <g transform="translate({x} -50)">
      <path class="heart" d="M0 20C-38-6-16-32 0-14 16-32 38-6 0 20z"/>
    </g>
  }
}

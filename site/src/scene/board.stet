// The picture of the game.
import ../game
import ./crumb
import ./meadow
import ./paths { moved_to, outline }
import ./villager { Figure, Villager }

// This much is always in view, with the origin in the middle. A larger window shows more meadow.
pub const width = 9200
pub const height = 7800

pub view Board() {
  <svg
    class="board dough-{game.recipe.dough.name}"
    viewBox="{-width / 2} {-height / 2} {width} {height}"
    role="group"
    aria-label="The crumb, from above"
  >
    <crumb.Surface level={game.level}/>
    <meadow.Ground/>
    <meadow.Plants/>
    <Pieces/>
    <Bearers/>
  </svg>
}

view Pieces() {
  live shapes = game.slices.pieces.map(piece => outline(piece))

  for i, shape in @shapes key i { <crumb.Underside shape={shape} height={0.0}/> }
  for i, shape in @shapes key i { <crumb.Top shape={shape} number={i}/> }
}

view Bearers() {
  for i, spot in game.level.bearers key i {
    <g class="bearer" transform={moved_to(spot)}>
      <Figure villager={Villager.all[i]} mood={:waiting}/>
    </g>
  }
}

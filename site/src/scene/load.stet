// The pieces and the villagers beneath them, at rest or on the move.
import ../game
import ../rules/verdict { Fate }
import ./crumb
import ./marks { Dot }
import ./parade
import ./paths { moved_to, outline }
import ./village
import ./villager { Figure, Mood, Villager }

live seconds = game.standing_for else 0.0
live shapes = game.slices.pieces.map(piece => outline(piece))

live poses = game.verdicts.map(verdict => {
  parade.pose(verdict, game.level.bearers, village.homes, @seconds)
})

pub view Load() {
  <Layer is_aloft={false}/>
  <Layer is_aloft={true}/>
  for i in 0..game.level.bearers.size { <Bearer number={i}/> }
}

// Once the bad pieces start to fall, the good ones are drawn above them.
view Layer(is_aloft: Bool) {
  live numbers = List.filled_by(@poses.size, i => i).filter(i => {
    is_aloft == (parade.fall(@seconds) > 0.0 and game.verdicts[i].fate is :carried(_))
  })

  for i in @numbers {
    <g transform={@poses[i].transform()}>
      <crumb.Underside shape={@shapes[i]} height={@poses[i].height}/>
    </g>
  }
  for i in @numbers {
    verdict = game.verdicts[i]
    <g id="load-{i}" transform={@poses[i].transform()}>
      <crumb.Top shape={@shapes[i]} number={i} shade={0.6 * (1.0 - @poses[i].squash)}/>
      if @seconds > 0.5 and verdict.fate is :tipped(_) { <Dot at={verdict.balance}/> }
    </g>
  }
}

view Bearer(number: Int) {
  live spot = game.level.bearers[number]
  live fate =
    game.verdicts.first_where(verdict => verdict.bearers.has(number))?.fate else :left_over
  live is_leaving = @fate is :carried(_)
  live place = if @is_leaving {
    @spot.plus(parade.walked(@spot, village.homes[number], @seconds))
  } else {
    @spot
  }

  // They grow as they stand, and again as the view pulls back, so that their faces can be seen.
  live size = 1.0
    + 0.2 * parade.rise(@seconds)
    + (if @is_leaving { 0.7 * parade.walk(@seconds) } else { 0.0 })

  <g class="bearer" id="bearer-{number}" transform="{moved_to(@place)} scale({@size.to_fixed(2)})">
    <Figure
      villager={Villager.all[number]}
      mood={mood(@fate, @seconds)}
      is_walking={@is_leaving and 0.0 < parade.walk(@seconds) < 1.0}
    />
  </g>
}

// Until the pieces start to fall, nobody's face gives away whether theirs will.
fn mood(fate: Fate, time: F64) -> Mood {
  has_fallen = parade.fall(time) > 0.3
  match fate {
    :carried(_) if has_fallen => :happy
    :tipped(_) if has_fallen => :dazed
    :carried(_) | :tipped(_) => :waiting
    :shared | :left_over => :worried
  }
}

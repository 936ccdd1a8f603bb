// The pieces and the villagers beneath them, at rest or on the move.
import ../cutting
import ../puzzle
import ../lifting
import ../rules/verdict { Fate }
import ./crumb
import ./marks { Dot }
import ./parade
import ./paths { moved_to, outline }
import ./village
import ./villager { Figure, Mood, NameTag, Villager }

live shapes = cutting.slices.pieces.map(piece => outline(piece))

live poses = cutting.verdicts.map(verdict => parade.pose(verdict, village.routes, lifting.seconds))

pub view Load() {
  <Layer is_aloft={false}/>
  <Layer is_aloft={true}/>
  for i in 0..puzzle.level.bearers.size { <Bearer number={i}/> }
}

// Once the bad pieces start to fall, the good ones are drawn above them.
view Layer(is_aloft: Bool) {
  live numbers = List.filled_by(@poses.size, i => i).filter(i => {
    is_aloft == (parade.fall(lifting.seconds) > 0.0 and cutting.verdicts[i].fate is :carried(_))
  })

  for i in @numbers {
    <g transform={@poses[i].transform()}>
      <crumb.Underside shape={@shapes[i]} height={@poses[i].height}/>
    </g>
  }
  for i in @numbers {
    verdict = cutting.verdicts[i]
    <g id="load-{i}" transform={@poses[i].transform()}>
      <crumb.Top shape={@shapes[i]} number={i} shade={shade(verdict.fate, @poses[i])}/>
      if lifting.seconds > 0.5 and verdict.fate is :tipped(_) { <Dot at={verdict.balance}/> }
    </g>
  }
}

// A piece that's leaning catches less light, and one that's nobody's is dimmed so that it's
// noticed.
fn shade(fate: Fate, pose: parade.Pose) -> F64 {
  if fate is :left_over { 0.3 } else { 0.6 * (1.0 - pose.squash) }
}

view Bearer(number: Int) {
  live route = village.routes[number]
  live fate =
    cutting.verdicts.first_where(verdict => verdict.bearers.has(number))?.fate else :left_over
  live is_leaving = @fate is :carried(_)
  live time_walking = if @is_leaving { lifting.seconds } else { 0.0 }
  live place = @route.start.plus(@route.walked(@time_walking))

  // They grow as they stand, and again as the view pulls back, so that their faces can be seen.
  live size = 1.0 + 0.2 * parade.rise(lifting.seconds) + 0.7 * parade.walk(@time_walking)

  <g class="bearer" id="bearer-{number}" transform="{moved_to(@place)} scale({@size.to_fixed(2)})">
    <Figure
      villager={Villager.all[number]}
      mood={mood(@fate, lifting.seconds)}
      is_walking={0.0 < parade.walk(@time_walking) < 1.0}
    />
    <NameTag villager={Villager.all[number]}/>
  </g>
}

// Until the pieces start to fall, nobody's face gives away whether theirs will.
fn mood(fate: Fate, time: F64) -> Mood {
  has_fallen = parade.fall(time) > 0.3
  match fate {
    :carried(_) if has_fallen => :happy
    :tipped(_) if has_fallen => :dazed
    :carried(_) | :tipped(_) => :waiting
    :shared | :left_over => :worried
  }
}

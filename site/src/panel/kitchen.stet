// The kitchen's words and buttons.
import icons { Icon }
import ../baking
import ../game
import ../kitchen/draft { Flaw, Refusal }
import ../levels/design { Filling, Kind, unnamed }
import ../rules/plane { Point }
import ../scene/crumb { Raisin }
import ../scene/villager { Villager }
import ./controls { BigButton, NewsBox, Panel, Steps }
import ./report { knife_tip }

fn reason(flaw: Flaw?) -> Text {
  match flaw {
    some(:uncut) => "Cut it into at least two pieces."
    some(:cramped(bearer)) => "{Villager.all[bearer].title} has no room to stand."
    some(:untraceable) => "These cuts can't be traced. Move one a little."
    none => "It's ready to bake!"
  }
}

table excuse(refusal: Refusal) -> Str {
  :no_room           => "There's no room for it there."
  :too_many_fillings => "Twelve fillings is the most."
  :too_many_pieces   => "There are only seven villagers."
}

pub view KitchenControls() {
  <Panel>
    <div class="rack" role="group" aria-label="Tools">
      <Tool tool={none}/>
      for kind in Kind.all { <Tool tool={kind}/> }
    </div>
    <button class="ghost small unaimed" on.click={baking.make_unaimed(baking.tool)}>
      <Icon name={icons.wand_sparkles}/>
      if baking.tool is some(kind) {
        "Add a {kind.title.lower_ascii()}"
      } else {
        "Cut the largest piece in two"
      }
    </button>
    <NewsBox is_good={baking.flaw is none}>
      <p>{reason(baking.flaw)}</p>
      if baking.refusal is some(refusal) {
        <p class="refusal">{excuse(refusal)}</p>
      } else {
        <small>{tip()}</small>
      }
    </NewsBox>
    <Steps
      can_undo={baking.can_undo}
      can_redo={baking.can_redo}
      can_clear={not baking.draft.slices.cuts.is_empty()}
      on.move={baking.make(:knife(value))}
    />
    <div class="finish">
      <label>
        "Name"
        <input
          placeholder={unnamed}
          autocomplete="off"
          dir="auto"
          value={baking.name}
          on.input={baking.rename(value)}
        />
      </label>
      <BigButton disabled={not baking.can_bake} on.click={game.bake()}>"Bake"</BigButton>
    </div>
  </Panel>
}

view Tool(tool: Kind?) {
  <button class="plain tool" aria-pressed={baking.tool == tool} on.click={baking.take_up(tool)}>
    <svg viewBox="-600 -400 1200 800" aria-hidden="true">
      match tool {
        none => <g transform="rotate(-20)">
          <path class="blade" d="M-120-110H600Q520 150 150 150H-120z"/>
          <rect class="haft" x="-580" y="-120" width="480" height="190" rx="80"/>
        </g>
        some(:raisin) => <Raisin raisin={(Filling { kind: :raisin, center: Point(0, 0) }).oval()}/>
        some(hole) => <circle class="hole" r={hole.radius * 9 / 20}/>
      }
    </svg>
    {tool?.title else "Knife"}
  </button>
}

fn tip() -> Str {
  has_picked = baking.picked is not none
  if baking.tool is not none and not has_picked {
    return "Click or tap to add one. Drag any to move it."
  }

  knife_tip(not baking.draft.slices.cuts.is_empty(), has_picked)
}

// The picture of the kitchen.
import ../baking
import ../levels/book
import ../levels/design { raisins_of }
import ../rules/plane { Point }
import ./crumb
import ./cuts { Grips }
import ./fillings { Fillings }
import ./frame { Frame }
import ./paths { moved_to, outline }
import ./table { Table }
import ./villager { Figure, NameTag, Villager }

pub view Worktop() {
  live shapes = baking.draft.slices.pieces.map(piece => outline(piece))

  <Frame
    dough={book.recipes[baking.draft.shape].dough}
    pointer={baking.pointer}
    on.press={baking.pointer.press(value)}
  >
    <crumb.Surface whole={baking.draft.slices.whole} raisins={raisins_of(baking.draft.fillings)}/>
    <Table/>
    for i, shape in @shapes key i { <crumb.Underside shape={shape} height={0.0}/> }
    for i, shape in @shapes key i { <crumb.Top shape={shape} number={i} shade={0.0}/> }
    for i, place in baking.bearers key i { <Bearer number={i} place={place}/> }
    <Fillings/>
    <Grips
      cuts={baking.draft.slices.cuts}
      picked={baking.picked}
      gesture={baking.gesture}
      on.move={baking.steer(:knife(value))}
      on.new_step={baking.end_held_step()}
    />
  </Frame>
}

view Bearer(number: Int, place: Point) {
  live is_cramped = baking.flaw == :cramped(number)

  <g class="bearer" class.cramped={@is_cramped} id="bearer-{number}" transform={moved_to(place)}>
    if @is_cramped { <circle class="alarm" r="400"/> }
    <Figure villager={Villager.all[number]} mood={if @is_cramped { :worried } else { :waiting }}/>
    <NameTag villager={Villager.all[number]}/>
  </g>
}

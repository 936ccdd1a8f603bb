// How to play, with a small picture of each thing on the board.
import widgets/shortcuts
import ../keys
import ../rules/plane { Point }
import ../rules/shapes { Oval }
import ../scene/crumb { Raisin }
import ../scene/marks { Dot }
import ../scene/villager { Figure }

pub view Guide() {
  <section class="guide" aria-label="How to play">
    <Tip text="Each villager needs one piece, and no piece may be left over. They're underneath the crumb, and can't move.">
      <Figure villager={:pip} mood={:waiting}/>
    </Tip>
    <Tip text="A piece is carried home if its balance point is anywhere on its villager's head.">
      <g transform="scale(2.4)"><Dot at={Point(0, 0)}/></g>
    </Tip>
    <Tip text="Click or tap a cut, then drag its grips to swing or slide it. Slide it off the crumb to take it back.">
      <path class="line" d="M-300 220 300-220"/>
      <circle class="line" r="120"/>
    </Tip>
    <details class="wide-only">
      <summary>"Play by keyboard"</summary>
      <p>
        "Tab to a grip, and move it with the arrow keys. Shift goes faster, and Delete removes its cut."
      </p>
      <shortcuts.Sheet commands={keys.commands}/>
    </details>
  </section>
}

pub view KitchenGuide() {
  <section class="guide" aria-label="How to bake">
    <Tip text="Your cuts are the answer. A villager stands where each piece balances, and your friend sees only the villagers.">
      <Figure villager={:pip} mood={:waiting}/>
    </Tip>
    <Tip text="Raisins pull a villager toward them, and holes push one away. Drag either off the crumb to take it out.">
      <Raisin
        raisin={Oval { center: Point(0, 0), long_radius: 310, short_radius: 220, tilt: -20 }}
      />
    </Tip>
    <details class="wide-only">
      <summary>"Bake by keyboard"</summary>
      <p>
        "Choose a tool, and the button below adds a filling where there's room. Tab to a filling or a grip, and move it with the arrow keys. Shift goes faster, and Delete removes it."
      </p>
      <shortcuts.Sheet commands={keys.kitchen_commands}/>
    </details>
  </section>
}

view Tip(text: Str, children: view()) {
  <div class="tip">
    <svg viewBox="-350 -350 700 700" aria-hidden="true">children()</svg>
    <p>{text}</p>
  </div>
}

import site
import widgets/toasts
import ./address
import ./attempt { Win }
import ./game
import ./keys
import ./lifting
import ./panel/controls { Controls }
import ./panel/guide { Guide, KitchenGuide }
import ./panel/heading { Heading }
import ./panel/kitchen { KitchenControls }
import ./panel/sharing { BrowserCopier, Copier }
import ./progress
import ./puzzle
import ./rules/scores { raise_best }
import ./scene/board { Board }
import ./scene/worktop { Worktop }
import ./sound

with Copier = BrowserCopier {}

// The page works in any folder of any site.
const config = site.Config { base: "./" }

claim never uses Storage.set except [
  progress.record,
  progress.shelve,
  progress.keep_cuts,
  progress.keep_help,
  progress.forget_cuts,
  sound.toggle,
]

// Cuts are only kept as a move is made, and forgotten by standing up, baking or a failed save.
claim never uses progress.keep_cuts except [puzzle.make]

claim never uses progress.forget_cuts except [
  lifting.stand_up,
  game.bake,
  progress.keep_cuts,
  progress.keep_help,
]

// Stars are only saved as the bearers stand up, and only from a Win.
claim never uses progress.record except [lifting.stand_up]
claim never uses raise_best except [Win.add_to]

view Page() {
  <main class="game light" on.keydown={keys.press(event)}>
    <Heading/>
    if address.is_kitchen { <Kitchen/> } else { <Game/> }
    <toasts.ToastList/>
  </main>
}

view Game() {
  <div class="stage">
    <Board/>
    if puzzle.is_stand_in {
      <p class="alert notice" role="alert">"That link doesn't name a crumb, so here's another."</p>
    }
  </div>
  <Controls/>
  <Guide/>
}

view Kitchen() {
  <div class="stage kitchen"><Worktop/></div>
  <KitchenControls/>
  <KitchenGuide/>
}

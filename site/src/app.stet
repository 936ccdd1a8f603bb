import site
import ./keys
import ./panel/controls { Controls }
import ./panel/guide { Guide }
import ./panel/heading { Heading }
import ./scene/board { Board }

// The page works in any folder of any site.
const config = site.Config { base: "./" }

view Page() {
  <main class="game light" on.keydown={keys.press(event)}>
    <Heading/>
    <div class="stage"><Board/></div>
    <Controls/>
    <Guide/>
  </main>
}

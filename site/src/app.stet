import ./keys
import ./panel/controls { Controls }
import ./panel/guide { Guide }
import ./panel/heading { Heading }
import ./scene/board { Board }

view Page() {
  <main class="game light" on.keydown={keys.press(event)}>
    <Heading/>
    <div class="stage"><Board/></div>
    <Controls/>
    <Guide/>
  </main>
}

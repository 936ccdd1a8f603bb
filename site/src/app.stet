import ./puzzle
import ./panel/controls { Controls }
import ./scene/board { Board }

view Page() {
  <main class="game light">
    <header class="heading">
      <h1>"A Crumb for Every Bearer"</h1>
      <h2>{puzzle.recipe.title}</h2>
      <p>{puzzle.recipe.remark}</p>
    </header>
    <div class="stage"><Board/></div>
    <Controls/>
  </main>
}

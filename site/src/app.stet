import ./game
import ./panel/controls { Controls }
import ./scene/board { Board }

view Page() {
  <main class="game light">
    <header class="heading">
      <h1>"A Crumb for Every Bearer"</h1>
      <h2>{game.recipe.title}</h2>
      <p>{game.recipe.remark}</p>
    </header>
    <div class="stage"><Board/></div>
    <Controls/>
  </main>
}

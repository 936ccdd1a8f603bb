// The buttons beside the board.
import icons { Icon }
import ../game

pub view Controls() {
  <section class="controls" aria-label="Controls">
    <Tools/>
  </section>
}

view Tools() {
  <div class="tools">
    <button disabled={not game.can_undo} on.click={game.undo_step()}>
      <Icon name={icons.undo_2}/>"Undo"
    </button>
    <button disabled={not game.can_redo} on.click={game.redo_step()}>
      <Icon name={icons.redo_2}/>"Redo"
    </button>
    <button disabled={game.slices.cuts.is_empty()} on.click={game.clear()}>
      <Icon name={icons.eraser}/>"Clear"
    </button>
  </div>
}

// The buttons beside the board.
import icons { Icon }
import ./report
import ../game

pub view Controls() {
  <section class="controls" aria-label="Controls">
    <div class="news" class.won={game.is_decided and game.is_won} role="status"><News/></div>
    <MainButton/>
    if not game.is_standing { <Tools/> }
  </section>
}

view News() {
  if game.is_decided {
    <h3>{report.headline(game.verdicts, game.level.bearers.size)}</h3>
    for i, mishap in report.mishaps(game.verdicts, game.level.bearers) key i { <p>{mishap}</p> }
  } else if game.is_standing {
    <h3>"Heave…"</h3>
  } else {
    <p>{report.advice(game.verdicts)}</p>
  }
}

// It stays the same element throughout, so that it keeps the focus.
view MainButton() {
  fn go_on() {
    if not game.is_standing { game.stand_up() } else if game.is_decided { game.crouch() }
  }

  <button
    class="primary main"
    aria-disabled={game.is_standing and not game.is_decided}
    on.click={go_on()}
  >
    if game.is_decided { "Back to cutting" } else { "Stand up!" }
  </button>
}

view Tools() {
  <div class="tools">
    <button disabled={not game.can_undo} on.click={game.undo_step()}>
      <Icon name={icons.undo_2}/>"Undo"
    </button>
    <button disabled={not game.can_redo} on.click={game.redo_step()}>
      <Icon name={icons.redo_2}/>"Redo"
    </button>
    <button disabled={game.slices.cuts.is_empty()} on.click={game.clear()}>
      <Icon name={icons.eraser}/>"Clear"
    </button>
  </div>
}

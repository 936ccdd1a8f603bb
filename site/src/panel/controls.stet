// The buttons beside the board.
import icons { Icon }
import ../levels/catalog
import ./report
import ./stars { StarRow }
import ../game

pub view Controls() {
  <section class="controls" aria-label="Controls">
    <div class="news" class.won={game.is_decided and game.is_won} role="status"><News/></div>
    <MainButton/>
    if not game.is_standing {
      <Tools/>
      <Helps/>
    } else if game.is_decided and game.is_won {
      <button on.click={game.start_over()}>"Play this one again"</button>
    }
  </section>
}

view News() {
  if game.is_decided {
    <h3>{report.headline(game.verdicts, game.level.bearers.size)}</h3>
    if game.is_won {
      <StarRow count={game.help.stars}/>
      <p>{game.help.praise}</p>
    }
    for i, mishap in report.mishaps(game.verdicts, game.level.bearers) key i { <p>{mishap}</p> }
  } else if game.is_standing {
    <h3>"Heave…"</h3>
  } else {
    <p>{report.advice(game.verdicts)}</p>
  }
}

// It stays the same element throughout, so that it keeps the focus.
view MainButton() {
  <button
    class="primary main"
    aria-disabled={game.is_standing and not game.is_decided}
    on.click={game.go_on()}
  >
    if not game.is_decided {
      "Stand up!"
    } else if game.is_won {
      "Next crumb"
    } else {
      "Back to cutting"
    }
  </button>
}

view Tools() {
  <div class="tools">
    <button disabled={not game.can_undo} on.click={game.undo_step()}>
      <Icon name={icons.undo_2}/>"Undo"
    </button>
    <button disabled={not game.can_redo} on.click={game.redo_step()}>
      <Icon name={icons.redo_2}/>"Redo"
    </button>
    <button disabled={game.slices.cuts.is_empty()} on.click={game.clear()}>
      <Icon name={icons.eraser}/>"Clear"
    </button>
  </div>
}

view Helps() {
  <div class="helps">
    if not catalog.is_lesson(game.number) {
      <label>
        <input
          type="checkbox"
          role="switch"
          checked={game.wants_dots}
          on.change={game.want_dots(checked)}
        />
        "Balance dots"
      </label>
    }
    <button class="ghost" disabled={not game.has_more_hints} on.click={game.show_hint()}>
      <Icon name={icons.lightbulb}/>
      "Hint"
    </button>
    <span class="worth">"Worth" <StarRow count={game.help.stars}/></span>
  </div>
}

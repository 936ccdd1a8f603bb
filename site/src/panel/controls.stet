// The buttons beside the board.
import icons { Icon }
import ./report
import ./stars { StarRow }
import ../cutting
import ../game
import ../puzzle
import ../lifting
import ../rules/moves { Move }

pub view Controls() {
  <Panel>
    <NewsBox is_good={lifting.is_won}><News/></NewsBox>
    <MainButton/>
    if not lifting.is_standing {
      <Steps
        can_undo={cutting.can_undo}
        can_redo={cutting.can_redo}
        can_clear={not cutting.slices.cuts.is_empty()}
        on.move={cutting.make(value)}
      />
      <Helps/>
    } else if lifting.is_won {
      <button on.click={game.play_again()}>"Play this one again"</button>
    }
  </Panel>
}

pub view Panel(children: view()) {
  <section class="controls" aria-label="Controls">children()</section>
}

pub view NewsBox(is_good: Bool, children: view()) {
  <div class="news" class.won={is_good} role="status">children()</div>
}

pub view BigButton(children: view(), ...button) {
  <button class="primary main" ...>children()</button>
}

view News() {
  if lifting.is_decided {
    <h3>{report.headline(cutting.verdicts, puzzle.level.bearers.size)}</h3>
    if lifting.is_won {
      <StarRow count={puzzle.help.stars}/>
      <p>{puzzle.help.praise}</p>
    }
    for i, mishap in report.mishaps(cutting.verdicts, puzzle.level.bearers) key i {
      <p>{mishap}</p>
    }
  } else if lifting.is_standing {
    <h3>"Heave…"</h3>
  } else {
    <p>{report.advice(cutting.verdicts, puzzle.level.bearers, puzzle.shows_dots)}</p>

    // The first crumb shows how to cut on the board.
    has_cuts = not cutting.slices.cuts.is_empty()
    if has_cuts or puzzle.crumb is not :numbered(1) {
      <small>{report.knife_tip(has_cuts, cutting.picked is not none)}</small>
    }
  }
}

// It stays the same element throughout, so that it keeps the focus. So the second half of a double
// click has to be dropped here, or it would take the step after the one that was meant.
view MainButton() {
  <BigButton
    aria-disabled={lifting.is_standing and not lifting.is_decided}
    on.click={if event.click_count <= 1 { game.go_on() }}
  >
    if not lifting.is_decided {
      "Stand up!"
    } else if lifting.is_won {
      "Next crumb"
    } else {
      "Back to cutting"
    }
  </BigButton>
}

pub view Steps(can_undo: Bool, can_redo: Bool, can_clear: Bool, on.move: Move) {
  <div class="tools">
    <button disabled={not can_undo} on.click={on.move(:undo)}>
      <Icon name={icons.undo_2}/>"Undo"
    </button>
    <button disabled={not can_redo} on.click={on.move(:redo)}>
      <Icon name={icons.redo_2}/>"Redo"
    </button>
    <button disabled={not can_clear} on.click={on.move(:clear)}>
      <Icon name={icons.eraser}/>"Clear"
    </button>
  </div>
}

view Helps() {
  <div class="helps">
    if not puzzle.crumb.is_lesson() {
      <label>
        <input
          type="checkbox"
          role="switch"
          checked={puzzle.wants_dots}
          on.change={puzzle.want_dots(checked)}
        />
        "Balance dots"
      </label>
    }
    <button class="ghost" disabled={not puzzle.has_more_hints} on.click={puzzle.show_hint()}>
      <Icon name={icons.lightbulb}/>
      "Hint"
    </button>
    <span class="worth">"Worth" <StarRow count={puzzle.help.stars}/></span>
  </div>
}

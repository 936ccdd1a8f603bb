// The dialog in which to choose a crumb.
import icons { Icon }
import time
import widgets/dialog
import ../game
import ../levels/book
import ../levels/catalog { Number }
import ../levels/recipe { Recipe }
import ../progress
import ../puzzle
import ../rules/balance { raisin_outline }
import ../scene/paths { outline, polygon }
import ./stars { StarRow }

pub view Pantry(on.close) {
  live total =
    List.filled_by(catalog.book_size, i => i + 1).sum(number => progress.scores.stars(number))

  fn choose(number: Number) {
    game.go_to(:numbered(number))
    on.close()
  }

  <dialog.Dialog class="pantry" aria-label="The pantry" on.close={on.close()}>
    <div class="top">
      <h2>"The pantry"</h2>
      <p class="total">"{@total} of {3 * catalog.book_size} stars"</p>
      <button class="ghost icon" aria-label="Close" on.click={on.close()}>
        <Icon name={icons.x}/>
      </button>
    </div>
    <div class="shelves">
      for i, recipe in book.recipes key i {
        <button
          class="plain jar"
          aria-current={if puzzle.crumb == :numbered(i + 1) { "true" }}
          autofocus={puzzle.crumb == :numbered(i + 1)}
          on.click={choose(i + 1)}
        >
          <Thumbnail recipe={recipe}/>
          <span>{recipe.title}</span>
          <StarRow count={progress.scores.stars(i + 1)}/>
        </button>
      }
    </div>
    <div class="oven">
      <p>"The oven never runs out."</p>
      <button on.click={choose(catalog.of_the_day(today()))}>
        <Icon name={icons.sun}/>"Today's crumb"
      </button>
      <button on.click={choose(1000 + Random.below(99_000))}>
        <Icon name={icons.dices}/>"Surprise me"
      </button>
    </div>
  </dialog.Dialog>
}

fn today() -> time.Date { time.date(Clock.now() + 1m * Window.utc_offset_minutes()) }

view Thumbnail(recipe: Recipe) {
  <svg
    class="thumbnail dough-{recipe.dough.name}"
    viewBox="-4600 -3800 9200 7600"
    aria-hidden="true"
  >
    <path class="bread" d={outline(recipe.uncut())}/>
    <path class="fruit" d={recipe.raisins.map(raisin => polygon(raisin_outline(raisin))).join("")}/>
  </svg>
}

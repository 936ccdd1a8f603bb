// The dialogs in which to choose a crumb to play, or a shape to bake.
import icons { Icon }
import time
import widgets/dialog
import ../address
import ../baking
import ../game
import ../levels/book
import ../levels/catalog
import ../levels/design { Shape }
import ../levels/homemade { design_in }
import ../levels/recipe { Recipe }
import ../progress
import ../puzzle
import ../rules/balance { raisin_outline }
import ../scene/paths { outline, polygon }
import ./stars { StarRow }

pub view Pantry(on.close) {
  live total = List.filled_by(catalog.book_size, i => "{i + 1}").sum(link => progress.stars(link))
  live open_link = if address.is_kitchen { none } else { some(puzzle.crumb.link()) }

  fn choose(link: Str) {
    game.choose_crumb(link)
    on.close()
  }

  fn bake_your_own() {
    address.go_to_kitchen()
    on.close()
  }

  <dialog.Dialog class="pantry" aria-label="The pantry" on.close={on.close()}>
    <div class="top">
      <h2>"The pantry"</h2>
      <p class="total">"{@total} of {3 * catalog.book_size} stars"</p>
      <button class="ghost icon" aria-label="Close" on.click={on.close()}>
        <Icon name={icons.x}/>
      </button>
    </div>
    <div class="shelves">
      for i, recipe in book.recipes key i {
        link = "{i + 1}"
        <Jar recipe={recipe} is_current={@open_link == link} on.click={choose(link)}>
          <StarRow count={progress.stars(link)}/>
        </Jar>
      }
    </div>
    <div class="oven">
      <p>"The oven never runs out."</p>
      <button on.click={choose("{catalog.of_the_day(today())}")}>
        <Icon name={icons.sun}/>"Today's crumb"
      </button>
      <button on.click={choose("{1000 + Random.below(99_000)}")}>
        <Icon name={icons.dices}/>"Surprise me"
      </button>
    </div>
    <section class="homemade" aria-label="Homemade">
      <div class="top">
        <h3>"Homemade"</h3>
        <button class="primary" on.click={bake_your_own()}>
          <Icon name={icons.chef_hat}/>"Bake your own"
        </button>
      </div>
      if progress.shelved.is_empty() {
        <p>"Crumbs that you bake, and any that friends send you, will be kept here."</p>
      } else {
        <div class="shelves">
          for link in progress.shelved {
            design = design_in(link) else continue
            <Jar recipe={design.recipe()} is_current={@open_link == link} on.click={choose(link)}>
              <StarRow count={progress.stars(link)}/>
            </Jar>
          }
        </div>
      }
    </section>
  </dialog.Dialog>
}

fn today() -> time.Date { time.date(Clock.now() + 1m * Window.utc_offset_minutes()) }

pub view Shapes(on.close) {
  fn choose(shape: Shape) {
    baking.make(:choose_shape(shape))
    on.close()
  }

  <dialog.Dialog class="pantry" aria-label="Choose a shape" on.close={on.close()}>
    <div class="top">
      <h2>"Choose a shape"</h2>
      <button class="ghost icon end" aria-label="Close" on.click={on.close()}>
        <Icon name={icons.x}/>
      </button>
    </div>
    <div class="shelves">
      for shape, recipe in book.recipes key shape {
        <Jar
          recipe={Recipe { ..recipe, holes: [], raisins: [] }}
          is_current={baking.settled.shape == shape}
          on.click={choose(shape)}
        ></Jar>
      }
    </div>
    <p class="muted">"Another shape starts empty and uncut. Undo brings this one back."</p>
  </dialog.Dialog>
}

view Jar(recipe: Recipe, is_current: Bool, children: view(), ...button) {
  <button class="plain jar" aria-current={if is_current { "true" }} autofocus={is_current} ...>
    <Thumbnail recipe={recipe}/>
    <bdi>{recipe.title}</bdi>
    children()
  </button>
}

view Thumbnail(recipe: Recipe) {
  <svg
    class="thumbnail dough-{recipe.dough.name}"
    viewBox="-4600 -3800 9200 7600"
    aria-hidden="true"
  >
    <path class="bread" d={outline(recipe.uncut())}/>
    <path class="fruit" d={recipe.raisins.map(raisin => polygon(raisin_outline(raisin))).join("")}/>
  </svg>
}

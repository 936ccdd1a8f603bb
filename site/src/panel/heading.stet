// The names of the game and of the crumb.
import icons { Icon }
import ../address
import ../baking
import ../levels/book
import ../levels/catalog
import ../lifting
import ../progress
import ../puzzle
import ./pantry { Pantry, Shapes }
import ./sharing { CopyLink }
import ../sound
import ./stars { StarRow }

pub view Heading() {
  var is_choosing = false
  live best = progress.stars(puzzle.crumb.link())

  <header class="heading">
    <div class="masthead">
      <h1>"A Crumb for Every Bearer"</h1>
      <button
        class="ghost icon"
        aria-label="Sound"
        aria-pressed={sound.is_on}
        on.click={sound.toggle()}
      >
        <Icon name={if sound.is_on { icons.volume_2 } else { icons.volume_x }}/>
      </button>
    </div>
    <div class="place">
      <p class="number">
        match puzzle.crumb {
          _ if address.is_kitchen => "Bake your own"
          :numbered(number)
            if number <= catalog.book_size => "Crumb {number} of {catalog.book_size}"
          :numbered(number) => "Crumb no. {number}"
          :homemade(_) => "Homemade crumb"
        }
      </p>
      // A win is saved as the bearers stand, so this would give it away.
      if @best > 0 and not lifting.is_standing and not address.is_kitchen {
        <StarRow count={@best}/>
      }
      <button class="small" on.click={@is_choosing = true}>
        <Icon name={icons.layout_grid}/>"All crumbs"
      </button>
    </div>
    if address.is_kitchen { <KitchenTitle/> } else { <CrumbTitle/> }
  </header>
  if @is_choosing { <Pantry on.close={@is_choosing = false}/> }
}

view CrumbTitle() {
  <h2><bdi>{puzzle.recipe.title}</bdi></h2>
  <div class="remark">
    <p>{puzzle.recipe.remark}</p>
    if puzzle.crumb is :homemade(homemade) { <CopyLink key={homemade.link} link={homemade.link}/> }
  </div>
}

view KitchenTitle() {
  var is_choosing = false

  <h2>"The Kitchen"</h2>
  <div class="shape">
    <p>"Shape: " <b>{book.recipes[baking.settled.shape].title}</b></p>
    <button class="small" on.click={@is_choosing = true}>
      <Icon name={icons.shapes}/>"Change shape"
    </button>
  </div>
  if @is_choosing { <Shapes on.close={@is_choosing = false}/> }
}

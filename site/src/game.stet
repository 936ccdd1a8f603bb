// The crumb that's being played.
import ./levels/book

pub var recipe = book.recipes[0]
pub live level = @recipe.bake() else panic("the recipe doesn't bake")
pub live slices = @level.cut([])

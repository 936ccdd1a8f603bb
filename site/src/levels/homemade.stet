// A crumb that a player has baked, which is known by its link.
import ../rules/gesture { Gesture }
import ../rules/level { Level }
import ../rules/plane { Edge, Point }
import ./design { Design, do_all_fit, most_fillings, most_pieces, tidied_name }
import ./packing { pack, unpack }
import ./recipe { Recipe }
import ./seal { most_bytes, seal, unseal }

// No drag goes half this far, and the knife's sums could overflow for a line that's much further.
const farthest = 200_000

// The only way to get one is to open its link, even for whoever baked it.
pub type Homemade {
  pub readonly link: Text,
  pub readonly recipe: Recipe,
  pub readonly bearers: List<Point>,
}

// What a link describes. This is quick, since it doesn't ask whether that's fair.
pub fn design_in(link: Str) -> Design? { unpack(try unseal(link)) }

fn link_to(design: Design) -> Text? {
  bytes = try pack(design)
  if bytes.size <= most_bytes { seal(bytes) } else { none }
}

// It's none unless the link describes a crumb that the kitchen would bake.
pub fn Homemade.open(link: Str) -> Homemade? {
  design = try design_in(link)
  level = try fair_level(design)
  Homemade { link, recipe: design.recipe(), bearers: level.bearers }
}

// It's none unless the design is fair, and its link gives it back.
pub fn Homemade.bake(design: Design) -> Homemade? {
  link = try link_to(design)
  if design_in(link) == design { Homemade.open(link) } else { none }
}

fn fair_level(design: Design) -> Level? {
  if design.fillings.size > most_fillings or not 1 <= design.cuts.size < most_pieces { return none }
  if design.name != tidied_name(design.name) { return none }
  if not design.cuts.all(cut => is_near(cut.line.from) and is_near(cut.line.to)) { return none }
  recipe = design.recipe()
  if not do_all_fit(design.fillings, recipe.uncut().rim) { return none }
  level = try recipe.bake()

  // The kitchen writes down each cut as it was made, with no step aside left to take.
  if level.solution.aims() != design.cuts { return none }
  if can_tell_apart(level.solution.cuts) { level } else { none }
}

fn is_near(point: Point) -> Bool { point.x.abs() <= farthest and point.y.abs() <= farthest }

// A stroke that's exactly on one of these hints is never taken for another.
fn can_tell_apart(hints: [Edge]) -> Bool {
  hints.all(hint => (Gesture { path: hint }).guided_by(hints).path == hint)
}

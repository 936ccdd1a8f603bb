// A crumb that a player has baked, which is known by its link.
import ../rules/gesture { follows, hint_followed }
import ../rules/level { Level }
import ../rules/plane { Edge, Point }
import ./design { Design, are_well_spread, do_all_fit, most_fillings, most_pieces, tidied_name }
import ./packing { pack, unpack }
import ./recipe { Recipe }
import ./seal { most_bytes, seal, unseal }

// The only way to get one is to open its link, even for whoever baked it.
pub type Homemade {
  pub readonly link: Text,
  pub readonly recipe: Recipe,
  pub readonly bearers: List<Point>,
}
  // The link decides all of the crumb, which is fair.
  claim design_in(@link) is some(design)
    and identical(@recipe, design.recipe())
    and is_within_limits(design)
  claim @recipe.bake() is some(level)
    and @bearers == level.bearers
    and are_distinct(level.solution.cuts)
  claim @link.size <= 500

spec fn is_within_limits(design: Design) -> Bool {
  1 <= design.cuts.size <= 6 and are_well_spread(design.fillings, design.recipe().uncut().rim)
}

// A stroke that's exactly on one of these hints follows that one.
pub spec fn are_distinct(hints: [Edge]) -> Bool {
  every at, hint in hints { follows(hint, hints, at, 0) }
}

// What a link describes. This is quick, since it doesn't ask whether that's fair.
pub fn design_in(link: Str) -> Design? { unpack(try unseal(link)) }

fn link_to(design: Design) -> Text? {
  bytes = try pack(design)
  if bytes.size <= most_bytes { seal(bytes) } else { none }
}

// It's none unless the link describes a crumb that the kitchen would bake.
pub fn Homemade.open(link: Str) -> Homemade? {
  claim if result is some(crumb) { crumb.link == link }

  design = try design_in(link)
  level = try fair_level(design)
  Homemade { link, recipe: design.recipe(), bearers: level.bearers }
}

// It's none unless the design is fair, and its link gives it back.
pub fn Homemade.bake(design: Design) -> Homemade? {
  claim if result is some(crumb) {
    design_in(crumb.link) == design and identical(Homemade.open(crumb.link), result)
  }

  link = try link_to(design)
  if design_in(link) == design { Homemade.open(link) } else { none }
}

fn fair_level(design: Design) -> Level? {
  if design.fillings.size > most_fillings or not 1 <= design.cuts.size < most_pieces { return none }
  if design.name != tidied_name(design.name) { return none }
  if not design.cuts.all(cut => cut.is_near()) { return none }
  recipe = design.recipe()
  if not do_all_fit(design.fillings, recipe.uncut().rim) { return none }
  level = try recipe.bake()

  // The kitchen writes down each cut as it was made, with no step aside left to take.
  if level.solution.aims() != design.cuts { return none }
  if can_tell_apart(level.solution.cuts) { level } else { none }
}

fn can_tell_apart(hints: [Edge]) -> Bool {
  claim if result { are_distinct(hints) }

  for at, hint in hints {
    if hint_followed(hint, hints, 0) != at { return false }
  }

  true
}

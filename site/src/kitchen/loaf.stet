// A crumb that's being made in the kitchen, and whether it's ready to bake.
import ../levels/design {
  Design, Filling, Shape, do_all_fit, holes_of, most_fillings, most_pieces, raisins_of, tidied_name,
}
import ../levels/homemade { Homemade }
import ../levels/recipe { first_without_room }
import ../rules/balance { balance_point }
import ../rules/plane { Point }
import ../rules/slices { Slices }

// Why a change wasn't made.
pub type Refusal = no_room | too_many_fillings | too_many_pieces

// Why a loaf can't be baked.
pub type Flaw = uncut | cramped(bearer: Int) | untraceable

pub type Loaf {
  pub readonly shape: Shape,
  pub readonly fillings: List<Filling> = [],
  pub readonly slices: Slices,
}

pub fn Loaf.new(shape: Shape) -> Loaf {
  Loaf { shape, slices: Slices((Design { shape }).recipe().uncut(), []) }
}

pub fn Loaf.with_slices(self, take slices: Slices) -> Loaf {
  if slices.pieces.size > most_pieces { fail Refusal.too_many_pieces }
  Loaf { shape: @shape, fillings: @fillings, slices }
}

pub fn Loaf.with_fillings(self, take fillings: List<Filling>) -> Loaf {
  if fillings.size > most_fillings { fail Refusal.too_many_fillings }
  if not do_all_fit(fillings, @slices.whole.rim) { fail Refusal.no_room }

  // A raisin changes no outline, so remaking the cuts would leave them as they are.
  if holes_of(fillings) == holes_of(@fillings) { return Loaf { ..self, fillings } }
  whole = (Design { shape: @shape, fillings }).recipe().uncut()
  Loaf { shape: @shape, fillings, slices: Slices.aimed(whole, @slices.aims()) }
}

pub fn Loaf.without_filling(self, at: Int) -> Loaf {
  @with_fillings(@fillings[..at] + @fillings[at + 1..])
}

// The filling is taken out if its middle ends outside the rim.
pub fn Loaf.with_filling_moved(self, at: Int, shift: Point) -> Loaf {
  var fillings = copy @fillings
  fillings[at].center = fillings[at].center.plus(shift)
  if @slices.whole.rim.winding(fillings[at].center) <= 0 { return @without_filling(at) }
  @with_fillings(fillings)
}

// The filling that a press takes hold of, which is the nearest that it's on or within reach of.
pub fn Loaf.filling_at(self, point: Point, reach: Int) -> Int? {
  nearest = try @fillings
    .filter(filling => filling.center.distance(point) <= max(filling.kind.radius, reach))
    .min_by(filling => filling.center.distance(point) - filling.kind.radius)
  @fillings.find(nearest)
}

// Where each piece's villager stands.
pub fn Loaf.bearers(self) -> List<Point> {
  raisins = raisins_of(@fillings)
  @slices.pieces.map(piece => balance_point(piece, raisins) else panic("a piece weighs nothing"))
}

// The first flaw of those that can be found without baking, which is too slow to do during a drag.
pub fn Loaf.plain_flaw(self) -> Flaw? {
  if @slices.pieces.size < 2 { return Flaw.uncut }
  Flaw.cramped(try first_without_room(@bearers(), @slices.pieces, raisins_of(@fillings)))
}

// It's none unless the link opens a crumb whose villagers stand just where this one's do.
pub fn Loaf.baked(self, name: Str) -> Homemade? {
  if @plain_flaw() is not none { return none }
  crumb = try Homemade.bake(Design {
    shape: @shape,
    fillings: @fillings,
    cuts: @slices.aims(),
    name: tidied_name(name),
  })

  if crumb.bearers == @bearers() { crumb } else { none }
}

pub fn Loaf.flaw(self) -> Flaw? {
  if @baked("") is not none { none } else { @plain_flaw() else Flaw.untraceable }
}

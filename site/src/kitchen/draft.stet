// A crumb that's being made in the kitchen, and whether it's ready to bake.
import ../levels/design {
  Design, Filling, Shape, are_well_spread, do_all_fit, holes_of, most_fillings, most_pieces,
  raisins_of, tidied_name,
}
import ../levels/homemade { Homemade, design_in }
import ../levels/recipe { first_without_room, has_room }
import ../rules/balance { balance_point }
import ../rules/plane { Point }
import ../rules/shapes { pierced }
import ../rules/slices { Slices }

// Why a change wasn't made.
pub type Refusal = no_room | too_many_fillings | too_many_pieces

// Why a draft can't be baked.
pub type Flaw = uncut | cramped(bearer: Int) | untraceable

pub type Draft {
  pub readonly shape: Shape,
  pub readonly fillings: List<Filling> = [],
  pub readonly slices: Slices,
}
  claim identical(@slices.whole.rim, (Design { shape: @shape }).recipe().uncut().rim)
  claim @slices.pieces.size <= 7 and are_well_spread(@fillings, @slices.whole.rim)

pub fn Draft.new(shape: Shape) -> Draft {
  Draft { shape, slices: Slices((Design { shape }).recipe().uncut()) }
}

pub fn Draft.with_slices(self, take slices: Slices) -> Draft {
  proved require identical(slices.whole, @slices.whole)
  claim fails == (slices.pieces.size > 7)

  if slices.pieces.size > most_pieces { fail Refusal.too_many_pieces }
  Draft { shape: @shape, fillings: @fillings, slices }
}

pub fn Draft.with_fillings(self, take fillings: List<Filling>) -> Draft {
  claim succeeds == are_well_spread(fillings, @slices.whole.rim)
  claim if succeeds { result.fillings == fillings and result.shape == @shape }

  if fillings.size > most_fillings { fail Refusal.too_many_fillings }
  if not do_all_fit(fillings, @slices.whole.rim) { fail Refusal.no_room }

  // A raisin changes no outline, so remaking the cuts would leave them as they are.
  if holes_of(fillings) == holes_of(@fillings) { return Draft { ..self, fillings } }
  whole = pierced(@slices.whole.rim, holes_of(fillings))
  Draft { shape: @shape, fillings, slices: Slices.aimed(whole, @slices.aims()) }
}

pub fn Draft.without_filling(self, at: Int) -> Draft {
  @with_fillings(@fillings[..at] + @fillings[at + 1..])
}

// The filling is taken out if its middle ends outside the rim.
pub fn Draft.with_filling_moved(self, at: Int, shift: Point) -> Draft {
  var fillings = copy @fillings
  fillings[at].center = fillings[at].center.plus(shift)
  if @slices.whole.rim.winding(fillings[at].center) <= 0 { return @without_filling(at) }
  @with_fillings(fillings)
}

// The filling that a press takes hold of, which is the nearest that it's on or within reach of.
pub fn Draft.filling_at(self, point: Point, reach: Int) -> Int? {
  nearest = try @fillings
    .filter(filling => filling.center.distance(point) <= max(filling.kind.radius, reach))
    .min_by(filling => filling.center.distance(point) - filling.kind.radius)
  @fillings.find(nearest)
}

// Where each piece's villager stands.
pub fn Draft.bearers(self) -> List<Point> {
  claim result.size == @slices.pieces.size
  claim every i, piece in @slices.pieces {
    balance_point(piece, raisins_of(@fillings)) == result[i]
  }

  raisins = raisins_of(@fillings)
  @slices.pieces.map(piece => balance_point(piece, raisins) else panic("a piece weighs nothing"))
}

// The first flaw of those that can be found without baking, which is too slow to do during a drag.
pub fn Draft.plain_flaw(self) -> Flaw? {
  if @slices.pieces.size < 2 { return Flaw.uncut }
  Flaw.cramped(try first_without_room(@bearers(), @slices.pieces, raisins_of(@fillings)))
}

// It's none unless the link opens a crumb whose villagers stand just where this one's do.
pub fn Draft.baked(self, name: Str) -> Homemade? {
  claim if result is some(crumb) {
    identical(Homemade.open(crumb.link), result)
      and crumb.bearers == @bearers()
      and design_in(crumb.link) is some(design)
      and design.shape == @shape
      and design.fillings == @fillings
      and design.cuts == @slices.aims()
      and design.name == tidied_name(name)
  }

  claim if result is not none {
    @slices.pieces.size >= 2 and every i, bearer in @bearers() {
      has_room(bearer, @slices.pieces[i], raisins_of(@fillings))
    }
  }

  if @plain_flaw() is not none { return none }
  crumb = try Homemade.bake(Design {
    shape: @shape,
    fillings: @fillings,
    cuts: @slices.aims(),
    name: tidied_name(name),
  })

  if crumb.bearers == @bearers() { crumb } else { none }
}

pub fn Draft.flaw(self) -> Flaw? {
  if @baked("") is not none { none } else { @plain_flaw() else Flaw.untraceable }
}

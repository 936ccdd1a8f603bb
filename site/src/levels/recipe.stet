// The few numbers that describe a crumb, and how they're baked into a level.
import random
import ../rules/knife { Aim }
import ../rules/level { Level, UntriedLevel }
import ../rules/piece { Piece }
import ../rules/plane { Edge, Point }
import ../rules/shapes { Oval, whole_piece }
import ../rules/verdict { head_radius }

// This only sets the crumb's colors.
pub type Dough = white | golden | sponge | rye | ginger

pub data Recipe {
  title: Text,
  remark: Text,
  dough: Dough,
  // These corners run clockwise, and are rounded off and roughened to make the outline.
  corners: List<Point>,
  holes: List<Oval> = [],
  raisins: List<Oval> = [],
  cuts: List<Aim>,
}

pub fn Recipe.uncut(self) -> Piece { whole_piece(roughened(softened(softened(@corners))), @holes) }

// It's none if the recipe doesn't make a level that's fair to play.
pub fn Recipe.bake(self) -> Level? { Level.tried(try @untried_level()) }

// This is baking, short of trying the hints.
pub fn Recipe.untried_level(self) -> UntriedLevel? {
  if not @has_room_for_fillings() { return none }
  untried = try UntriedLevel.from_cuts(@uncut(), @raisins, @cuts)
  if first_without_room(untried.bearers, untried.solution.pieces, @raisins) is not none {
    return none
  }

  untried
}

// The weighing and the cutting both rely on raisins and holes lying apart, inside the outline.
fn Recipe.has_room_for_fillings(self) -> Bool {
  plain = Piece { rim: @uncut().rim }
  fillings = @holes + @raisins
  for i, filling in fillings {
    if not plain.covers(filling.center) { return false }
    if plain.clearance(filling.center) <= filling.long_radius { return false }
    if fillings[..i].any(other => may_touch(filling, other)) { return false }
  }

  true
}

fn may_touch(one: Oval, other: Oval) -> Bool {
  one.center.distance(other.center) <= one.long_radius + other.long_radius + 20
}

// The middle of the head is on the piece, 300 from every edge and 200 outside every raisin's
// circle.
pub spec fn has_room(bearer: Point, piece: Piece, raisins: [Oval]) -> Bool {
  piece.layers(bearer) > 0
    and piece.clearance(bearer) >= 300
    and every raisin in raisins { raisin.center.distance(bearer) >= raisin.long_radius + 200 }
}

// The first bearer whose head isn't well inside their own piece, or hides a raisin.
pub fn first_without_room(bearers: [Point], pieces: [Piece], raisins: [Oval]) -> Int? {
  require bearers.size == pieces.size
  claim every i in 0..(result else bearers.size) { has_room(bearers[i], pieces[i], raisins) }
  claim if result is some(i) {
    0 <= i < bearers.size and not has_room(bearers[i], pieces[i], raisins)
  }

  for i, bearer in bearers {
    if not pieces[i].covers(bearer) or pieces[i].clearance(bearer) < head_radius * 3 / 2 {
      return i
    }

    if raisins.any(raisin => raisin.center.distance(bearer) < raisin.long_radius + head_radius) {
      return i
    }
  }

  none
}

fn sides(corners: [Point]) -> List<Edge> {
  List.filled_by(corners.size, i => Edge(corners[i], corners[(i + 1) % corners.size]))
}

// Trims each corner, as Chaikin's method does.
fn softened(corners: [Point]) -> List<Point> {
  sides(corners).flat_map(side => [side.part_way(1, 5), side.part_way(4, 5)])
}

// Pushes the outline in and out a little, so that it looks broken off and not drawn.
fn roughened(corners: [Point]) -> List<Point> {
  var rng = random.new(corners.sum(corner => corner.x)), rough = List<Point>()
  for side in sides(corners) {
    outward = side.from.angle_to(side.to) - 90.0.to_radians()
    for point in [side.from] + side.stops(190) {
      rough.push(point.toward(outward, F64(rng.between(-26, 26))))
    }
  }

  rough
}

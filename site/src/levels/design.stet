// What a player chooses when they bake a crumb of their own.
import unicode
import ../rules/knife { Aim }
import ../rules/piece { Piece }
import ../rules/plane { Point }
import ../rules/ring { Ring }
import ../rules/shapes { Oval }
import ./book
import ./recipe { Recipe }

pub const most_fillings = 12
pub const most_pieces = 7
const longest_name = 40
pub const unnamed = "A Homemade Crumb"

// There's at least this much bread between a filling and the rim, or another filling.
const thinnest_wall = 120

// A position in the book, whose crumb gives its outline and its dough.
pub type Shape = Int where 0 <= it < book.recipes.size

// A link holds a kind's position, so a new one has to go at the end.
pub table Kind | title: Str   | radius: Int | short_radius: Int {
  raisin       | "Raisin"     | 370         | 260
  small_hole   | "Small hole" | 450         | 450
  large_hole   | "Large hole" | 750         | 750
}

pub data Filling { kind: Kind, center: Point }

pub fn Filling.oval(self) -> Oval {
  Oval { center: @center, long_radius: @kind.radius, short_radius: @kind.short_radius }
}

pub fn raisins_of(fillings: [Filling]) -> List<Oval> {
  fillings.filter(filling => filling.kind == :raisin).map(filling => filling.oval())
}

pub fn holes_of(fillings: [Filling]) -> List<Oval> {
  fillings.filter(filling => filling.kind != :raisin).map(filling => filling.oval())
}

spec fn extent(kind: Kind) -> Int {
  match kind {
    :raisin => 370
    :small_hole => 450
    :large_hole => 750
  }
}

// It's inside the rim, and at least 120 from that and from each of the others.
spec fn Filling.fits(self, rim: Ring, others: [Filling]) -> Bool {
  rim.winding(@center) > 0
    and (Piece { rim }).clearance(@center) >= extent(@kind) + 120
    and every other in others {
      other.center.distance(@center) >= extent(@kind) + extent(other.kind) + 120
    }
}

pub spec fn are_well_spread(fillings: [Filling], rim: Ring) -> Bool {
  fillings.size <= 12 and every i, filling in fillings { filling.fits(rim, fillings[..i]) }
}

// How much more bread there is round this filling than there has to be. It's negative if there's
// too little.
pub fn Filling.spare_room(self, rim: Ring, others: [Filling]) -> Int {
  claim (result >= 0) == @fits(rim, others)

  plain = Piece { rim }
  var least = plain.clearance(@center)
  if not plain.covers(@center) { least = -least }
  for other in others {
    least = min(least, other.center.distance(@center) - other.kind.radius)
  }

  least - @kind.radius - thinnest_wall
}

pub fn do_all_fit(fillings: [Filling], rim: Ring) -> Bool {
  claim result == every i, filling in fillings { filling.fits(rim, fillings[..i]) }

  for i, filling in fillings {
    if filling.spare_room(rim, fillings[..i]) < 0 { return false }
  }

  true
}

// As much of some text as a name's field holds, which is one line.
pub fn fitted_name(typed: Str) -> Text {
  claim result.char_count() <= longest_name

  typed.replace("\n", "").replace("\r", "").first_chars(longest_name)
}

// The name as it's kept, which is empty if it's blank.
pub fn tidied_name(typed: Str) -> Text {
  name = fitted_name(typed)
  if name.is_blank() { "" } else { unicode.trim(name) }
}

// This may have come from anyone's link, so it needn't be anything that the kitchen could make.
pub data Design {
  shape: Shape,
  fillings: List<Filling> = [],
  cuts: List<Aim> = [],
  name: Text = "",
}

pub fn Design.recipe(self) -> Recipe {
  Recipe {
    title: if @name.is_empty() { unnamed } else { @name },
    remark: "Somebody baked this one by hand. Its link carries the whole crumb.",
    dough: book.recipes[@shape].dough,
    corners: book.recipes[@shape].corners,
    holes: holes_of(@fillings),
    raisins: raisins_of(@fillings),
    cuts: @cuts,
  }
}

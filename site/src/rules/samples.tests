// Shapes for the tests, whose areas and balance points are easy to work out by hand, and ways to
// choose points on them.
import math { pi }
import random { Rng }
import ./knife { Aim }
import ./piece { Piece }
import ./plane { Edge, Point }
import ./shapes { Oval, whole_piece }
import ./slices { Slices }

pub fn line(x1: Int, y1: Int, x2: Int, y2: Int) -> Edge { Edge(Point(x1, y1), Point(x2, y2)) }

pub fn circle(x: Int, y: Int, radius: Int) -> Oval {
  Oval { center: Point(x, y), long_radius: radius, short_radius: radius }
}

// A rectangle of 4000 by 2000, with its top left corner at the origin.
pub fn slab(holes: [Oval] = []) -> Piece {
  whole_piece([Point(0, 0), Point(4000, 0), Point(4000, 2000), Point(0, 2000)], holes)
}

// A square of 3000, with a notch of 1000 by 2000 down the middle from the top.
pub fn horseshoe(holes: [Oval] = []) -> Piece {
  left = [Point(0, 3000), Point(0, 0), Point(1000, 0), Point(1000, 2000)]
  right = [Point(2000, 2000), Point(2000, 0), Point(3000, 0), Point(3000, 3000)]
  whole_piece(left[..] + right[..], holes)
}

pub const holey_horseshoe = horseshoe([circle(500, 1000, 250), circle(1500, 2500, 300)])

// A coarse grid over the horseshoe makes strokes run through corners and along edges and earlier
// cuts, where mistakes are likeliest. The nudge gives the near misses.
type GridLine = Int where 0 <= it <= 14
type Nudge = Int where -60 <= it <= 60
pub data Spot { column: GridLine, row: GridLine, nudge: Nudge }

// It's no further than `spread` from the grid.
pub fn Spot.point(self, spread: Int = 60) -> Point {
  Point(@column * 250 - 250 + @nudge % (spread + 1), @row * 250 - 250)
}

pub fn anywhere(edit rng: Rng, spread: Int) -> Point {
  Point(rng.between(-spread, spread), rng.between(-spread, spread))
}

// A stroke that goes right across the board, through this point.
pub fn through(edit rng: Rng, point: Point) -> Edge {
  angle = 2.0 * pi * rng.float()
  Edge(point.toward(angle, -9000.0), point.toward(angle, 9000.0))
}

// Makes one cut on each line, with none of a stroke's rules.
pub fn sliced(whole: Piece, lines: [Edge]) -> Slices {
  Slices.aimed(whole, lines.map(along => Aim(along)))
}

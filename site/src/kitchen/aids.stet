// Chooses where a cut or a filling goes, for someone who can't point.
import math { pi }
import ../levels/design { Filling, Kind }
import ../rules/balance { area, balance_point }
import ../rules/knife { chords }
import ../rules/plane { Edge, Point }
import ../rules/slices { Slices }
import ../rules/verdict { head_radius }
import ./draft { Draft }

const directions = 6

// The crumb with its largest piece cut in two, by a line through that piece's middle. It takes the
// cut that's shortest for the size of its smaller half, which keeps the pieces plump and even.
pub fn halved(slices: Slices) -> Slices? {
  claim if result is some(after) { identical(after.whole, slices.whole) }

  largest = try slices.pieces.max_by(piece => area(piece))
  at = try slices.pieces.find(largest)
  middle = try balance_point(largest, [])
  var choices = List<Slices>()
  for turn in 0..directions {
    for chord in chords(
      largest,
      Edge(middle, middle.toward(pi * F64(turn) / F64(directions), 900.0)),
    ) {
      var after = copy slices
      if after.cut(chord.ends) and after.pieces[at] != largest { choices.push(after) }
    }
  }

  choices.max_by(after => {
    min(area(after.pieces[at]), area(after.pieces[slices.pieces.size]))
      / after.cuts[slices.cuts.size].length()
  })
}

// The search starts with squares this wide, which between them cover every shape.
const widest_square = 512
const squares_each_way = 9

// It's none only if there's no room anywhere. Of the places that it finds, it takes the one that's
// furthest from the rim, the other fillings and the villagers.
pub fn placed(kind: Kind, draft: Draft) -> Filling? {
  bearers = draft.bearers()
  var width = widest_square, corners = List<Point>()
  for x in -squares_each_way..squares_each_way {
    for y in -squares_each_way..squares_each_way { corners.push(Point(x * width, y * width)) }
  }

  while width > 0 {
    spots = corners.map(center => {
      (center, (Filling { kind, center }).spare_room(draft.slices.whole.rim, draft.fillings))
    })

    best = spots.filter(((_, spare)) => spare >= 0).max_by(((center, spare)) => {
      nearest = bearers.map(bearer => bearer.distance(center)).min() else panic("there's nobody")
      min(spare, nearest - head_radius - kind.radius)
    })

    if best is some((center, _)) { return Filling { kind, center } }

    // No point of a square has more room than its corner has, plus the distance between them.
    hopeful = spots.filter(((_, spare)) => spare + 3 * width / 2 + 2 >= 0)
    width /= 2
    corners = hopeful.flat_map(((corner, _)) => {
      [Point(0, 0), Point(width, 0), Point(0, width), Point(width, width)].map(
        step => corner.plus(step)
      )
    })
  }

  none
}

// Writes a design as bytes, and reads it back. Links that people have shared depend on this.
//
// It's a version, the shape, the number of fillings and each of them, the number of cuts and each
// of them, and then the name.
import ../rules/knife { Aim }
import ../rules/plane { Coordinate, Edge, Point }
import ./design { Design, Filling, Kind, Shape }

const version = 1

// The bytes for each coordinate. A cut's line comes from a drag, which can go far off the board.
const on_board = 2
const anywhere = 3

// It's none if something is too large to write.
pub fn pack(design: Design) -> List<u8>? {
  var bytes: List<u8> = [version, u8(design.shape), try u8.of(design.fillings.size)]
  for filling in design.fillings {
    bytes.push(u8(Int(filling.kind)))
    bytes.extend(try packed([filling.center], on_board))
  }

  bytes.push(try u8.of(design.cuts.size))
  for cut in design.cuts {
    bytes.extend(try packed([cut.line.from, cut.line.to], anywhere))
    bytes.extend(try packed([cut.stretch.from, cut.stretch.to], on_board))
  }

  bytes.extend(design.name)
  bytes
}

// This is added to a coordinate, so that it's never negative.
fn offset(width: Int) -> Int { 1 << (8 * width - 1) }

fn packed(points: [Point], width: Int) -> List<u8>? {
  var bytes = List<u8>()
  for point in points {
    for coordinate in [point.x, point.y] {
      if not -offset(width) <= coordinate < offset(width) { return none }
      for i in reverse 0..width { bytes.push(u8.wrap((coordinate + offset(width)) >> (8 * i))) }
    }
  }

  bytes
}

pub fn unpack(bytes: [u8]) -> Design? {
  var reader = Reader { rest: bytes }
  if reader.number(1) != version { return none }
  var design = Design { shape: try Shape.of(try reader.number(1)) }
  for _ in 0..(try reader.number(1)) {
    kind = try Kind.all.get(try reader.number(1))
    design.fillings.push(Filling { kind, center: try reader.point(on_board) })
  }

  for _ in 0..(try reader.number(1)) {
    line = try reader.edge(anywhere)
    design.cuts.push(Aim { line, stretch: try reader.edge(on_board) })
  }

  design.name = try reader.rest.utf8()
  design
}

type Reader { rest: [u8] }

fn Reader.number(edit self, width: Int) -> Int? {
  var number = 0
  for byte in try @rest.slice(0, width) { number = 256 * number + byte }
  @rest = @rest[width..]
  number
}

fn Reader.coordinate(edit self, width: Int) -> Coordinate? {
  Coordinate.of((try @number(width)) - offset(width))
}

fn Reader.point(edit self, width: Int) -> Point? {
  x = try @coordinate(width)
  Point(x, try @coordinate(width))
}

fn Reader.edge(edit self, width: Int) -> Edge? {
  from = try @point(width)
  Edge(from, try @point(width))
}

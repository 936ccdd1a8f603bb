import ../rules/samples { line }
import ./examples { raisin }

test "a design is written as it always was" {
  cut = Aim { line: line(0, -1, 1, 65_536), stretch: line(-2, 2, 256, -256) }
  expect pack(Design { shape: 11, fillings: [raisin(1, -1)], cuts: [cut], name: "é" }) == [
    1, 11, 1, 0, 128, 1, 127, 255, 1, 128, 0, 0, 127, 255, 255, 128, 0, 1, 129, 0, 0, 127, 254,
    128, 2, 129, 0, 127, 0, 0xc3, 0xa9,
  ]
}

data Near { x: i16, y: i16 }

fn Near.point(self) -> Point { Point(@x, @y) }

type Few<T> = List<T> where it.size <= 12

test "a design reads back as it was written" (
  shape: Shape,
  fillings: Few<(Kind, Near)>,
  cuts: Few<(Edge, Near, Near)>,
  name: Text,
) {
  written = Design {
    shape,
    fillings: fillings.map(((kind, center)) => Filling { kind, center: center.point() }),
    cuts: cuts.map(((along, from, to)) => Aim {
      line: along,
      stretch: Edge(from.point(), to.point()),
    }),
    name,
  }

  expect pack(written).map(bytes => unpack(bytes) == written) == true
}

expect pack(Design { shape: 0, fillings: [raisin(32_768, 0)] }) is none

test "no two lists of bytes are read as the same design" (rest: List<u8>) {
  for start in [[1, 0, 0, 0], [1, 0, 0, 1], [1, 0, 1, 2], [1, 12, 0, 0], [2, 0, 0, 0]] {
    bytes = start.map(n => u8(n)) + rest
    if unpack(bytes) is some(found) { expect pack(found) == bytes }
  }
}

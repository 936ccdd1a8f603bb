// What's kept of a crumb that was left partway through.
import crc
import ./knife { Aim }
import ./piece { Piece }
import ./scores { Help }
import ./slices { Slices }

// `link` names the crumb. The pieces are too large to keep, so the cuts are made again, and
// `checksum` tells whether that gave the same ones.
pub data Unfinished { link: Text, cuts: List<Aim>, checksum: u32, help: Help }

pub fn Unfinished.new(link: Str, slices: Slices, help: Help) -> Unfinished {
  claim result.link == link and result.help == help
  claim result.cuts.map(cut => cut.stretch) == slices.cuts

  Unfinished { link, cuts: slices.aims(), checksum: checksum_of(link, slices.pieces), help }
}

// It's none unless every cut is made just as it was, and leaves the same pieces.
pub fn Unfinished.remade(self, whole: Piece) -> Slices? {
  claim if result is some(slices) {
    identical(slices.whole, whole)
      and not slices.cuts.is_empty()
      and Unfinished(@link, slices, @help) == self
  }

  if @cuts.is_empty() or not @cuts.all(cut => cut.is_near()) { return none }
  slices = Slices.aimed(whole, @cuts)
  if Unfinished(@link, slices, @help) == self { slices } else { none }
}

// This covers every corner of every piece, and whose they are.
fn checksum_of(link: Str, pieces: [Piece]) -> u32 {
  var bytes = List<u8>()
  bytes.extend(link)
  for piece in pieces {
    for ring in piece.rings() {
      for edge in ring.edges {
        bytes.put_le32(u32.wrap(edge.from.x))
        bytes.put_le32(u32.wrap(edge.from.y))
      }
    }
  }

  crc.crc32(0, bytes)
}

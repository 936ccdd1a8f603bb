// Turns the rules' geometry into SVG's attributes.
import ../rules/piece { Piece }
import ../rules/plane { Edge, Point }

pub fn polygon(corners: [Point]) -> Text {
  "M" + corners.map(corner => "{corner.x} {corner.y}").join(" ") + "Z"
}

// Holes run the other way round from the rim, so SVG leaves them empty.
pub fn outline(piece: Piece) -> Text { piece.rings().map(ring => polygon(ring.corners())).join("") }

pub fn segment(edge: Edge) -> Text { "M{edge.from.x} {edge.from.y} {edge.to.x} {edge.to.y}" }

pub fn moved_to(point: Point) -> Text { "translate({point.x} {point.y})" }

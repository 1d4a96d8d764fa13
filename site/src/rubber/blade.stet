// What the scissors do with the line that a pointer has drawn.
import ../plane/point { Point, Segment }
import ../plane/ring { winding }
import ./body { Body }
import ./piece { Piece, pieces_of }
import ./snip { clearance_from }

// The line to cut along, and the nodes of any pieces that it isn't meant for. If it's a tap,
// `notched` has the piece that it's on, or else any that it's close enough to nick.
pub data Blade { line: Segment, spared: Set<Int> = Set(), notched: List<Piece> = [] }

// A tap on a piece cuts a notch in to that spot, and spares whatever is pressing on the piece.
pub fn Blade.new(body: Body, drawn: Segment) -> Blade {
  if drawn.length() > body.grain { return Blade { line: drawn } }
  pieces = pieces_of(body)
  for tapped in pieces {
    rim = tapped.rim.map(edge => edge.segment(body.positions))
    if winding(rim, drawn.to) <= 0 { continue }
    others = pieces.filter(piece => piece != tapped).flat_map(piece => piece.nodes)
    line = notch_to(drawn.to, rim, body.grain)
    return Blade { line, spared: Set.of(others), notched: [tapped] }
  }

  notched = pieces.filter(piece => {
    piece.nodes.any(node => clearance_from(drawn, body.positions[node], body.grain) < 0.0)
  })

  Blade { line: drawn, notched }
}

// A notch goes straight in from the nearest edge. But a shallow one could fit between two nodes and
// cut nothing, so that starts at a node.
fn notch_to(spot: Point, rim: [Segment], grain: F64) -> Segment {
  edge = rim.min_by(other => other.distance_to(spot)) else panic("a piece has a rim")
  if edge.distance_to(spot) >= grain { return Segment { from: edge.nearest_to(spot), to: spot } }
  Segment { from: if edge.share_at(spot) < 0.5 { edge.from } else { edge.to }, to: spot }
}

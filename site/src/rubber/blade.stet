// What the scissors do with the line that a pointer has drawn.
import ../plane/point { Point, Segment }
import ../plane/ring { winding }
import ./body { Body }
import ./piece { Piece, pieces_of }
import ./slot { clearance_from }

// A drawn line is meant for anything in its way. A tap is on one piece, or else it's on the bare
// table, beside any pieces that it's close enough to nick.
pub type Target = anything | on(Piece) | beside(List<Piece>)

pub data Blade { line: Segment, target: Target = :anything }

// A tap on a piece cuts a notch in to that spot.
pub fn Blade.new(body: Body, drawn: Segment) -> Blade {
  if drawn.length() > body.grain { return Blade { line: drawn } }
  pieces = pieces_of(body)
  for tapped in pieces {
    rim = tapped.rim.map(edge => edge.segment(body.positions))
    if winding(rim, drawn.to) > 0 {
      return Blade { line: notch_to(drawn.to, rim, body.grain), target: :on(tapped) }
    }
  }

  nicked = pieces.filter(piece => {
    piece.nodes.any(node => clearance_from(drawn, body.positions[node], body.grain) < 0.0)
  })

  Blade { line: drawn, target: :beside(nicked) }
}

// A notch starts at the rim, where a neighbor may be pressing. So a tap on a piece spares the rest.
pub fn Blade.may_cut(self, piece: Piece) -> Bool {
  if @target is :on(tapped) { piece == tapped } else { true }
}

// A tap that notches or nicks one piece passes under the threads of any other. `is_hung` says
// whether a piece is the one that hangs by this thread.
pub fn Blade.cuts_thread(self, thread: Segment, is_hung: fn(Piece) -> Bool) -> Bool {
  thread.crossing(@line) is not none and match @target {
    :anything => true
    :on(tapped) => is_hung(tapped)
    :beside(nicked) => nicked.all(piece => is_hung(piece))
  }
}

// A notch goes straight in from the nearest edge. But a shallow one could fit between two nodes and
// cut nothing, so that starts at a node.
fn notch_to(spot: Point, rim: [Segment], grain: F64) -> Segment {
  edge = rim.min_by(other => other.distance_to(spot)) else panic("a piece has a rim")
  if edge.distance_to(spot) >= grain { return Segment { from: edge.nearest_to(spot), to: spot } }
  Segment { from: if edge.share_at(spot) < 0.5 { edge.from } else { edge.to }, to: spot }
}

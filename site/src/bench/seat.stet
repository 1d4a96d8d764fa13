// Each piece lies in a shallow seat of its own shape. There's play enough for it to bend and to
// press on its neighbors, but no load can topple it, and it slides home once the load has gone.
import bytes { Bytes }
import ../plane/point { Point }
import ../rubber/body { Body }
import ../rubber/piece { Piece, pieces_of }
import ../rubber/snip { Cut }
import ./rig { Squeeze }

// The pull on a node of the rim, for each em that it's out of place, and for each beyond its play.
const slope = 0.0001
const side_stiffness = 1.0

// The most that a seat's sides push in all, so that they can't force one letter through another.
// Where a hand is within reach, they give way to it.
const full_strength = 0.08
const strength_by_hand = 0.015
const hand_reach = 0.15

// A piece that's smaller than this has much less play, or it could spin.
const capital_size = 0.75

// `outline` is where the rim's nodes were cast. `overrun` is how far they're beyond their play, in
// all.
pub type Seat {
  pub readonly piece: Piece,
  outline: List<Point>,
  play: F64,
  strength: F64 = full_strength,
  overrun: F64 = 0.0,
}

pub Seat is Bytes

// `play` is how far any spot on a capital can stray from its place.
pub fn seats(body: Body, play: F64) -> List<Seat> {
  pieces_of(body).map(piece => Seat {
    outline: piece.outline(body),
    play: play * min(piece.size() / capital_size, 1.0).powi(2),
    piece,
  })
}

// The same seat after a snip, unless its piece was cut.
pub fn Seat.refitted(self, cut: Cut) -> Seat? { Seat { ..self, piece: try cut.left_whole(@piece) } }

pub fn Seat.yield_to(edit self, body: Body, hands: [Point]) {
  is_in_hand = hands.any(hand => {
    @piece.rim.any(edge => body.positions[edge.from].distance_to(hand) < hand_reach)
  })

  @strength = if is_in_hand { strength_by_hand } else { full_strength }
}

// A seat shrinks with the vise. A mark's only moves, since nothing need be squeezing the mark.
pub fn Seat.act(edit self, edit body: Body, squeeze: Squeeze) {
  middle = @piece.bounds.middle()
  home = squeeze.moved(middle)
  scale = if @piece.is_mark() { Point(1.0, 1.0) } else { squeeze.scale }
  stiffness = min(side_stiffness, @strength / @overrun)
  @overrun = 0.0
  for i, edge in @piece.rim {
    way = home + (@outline[i] - middle).scaled(scale) - body.foreseen[edge.from]
    body.forces[edge.from] += way * slope
    if way.length_squared() <= @play * @play { continue }
    beyond = way.length() - @play
    body.forces[edge.from] += way.unit() * (beyond * stiffness)
    @overrun += beyond
  }
}

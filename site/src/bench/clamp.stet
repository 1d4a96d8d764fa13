// A clamp's shape, which is both what's drawn and what's pressed, and which one a press takes off.
import ../plane/point { Point, Segment }
import ./fingers { finger_radius }

pub const pad_radius = 0.022
pub const wire_width = 0.018

// How far a press can miss the wire, or the rubber that's being squeezed.
const wire_leeway = 0.02
const span_leeway = 1.5 * finger_radius

// A pad lies just past each end of the span, and a half circle of wire joins them on its right.
pub data Clamp { span: Segment }

pub fn Clamp.middle(self) -> Point { @span.at(0.5) }
pub fn Clamp.bow_radius(self) -> F64 { @span.length() / 2.0 + pad_radius }

// From the middle of one pad to the middle of the other. A pinch has the same pads.
pub fn pads_round(span: Segment) -> Segment {
  out = span.direction() * pad_radius
  Segment { from: span.from - out, to: span.to + out }
}

// How far a place is outside the pads, the bow and the space that they enclose.
fn Clamp.gap_to(self, place: Point) -> F64 {
  past_pads = pads_round(@span).distance_to(place) - pad_radius
  past_bow = @middle().distance_to(place) - @bow_radius() - wire_width / 2.0
  if @span.side_of(place) > 0.0 { min(past_pads, past_bow) } else { past_pads }
}

fn Clamp.covers(self, place: Point) -> Bool { @gap_to(place) <= 0.0 }

// How far a place is from the middle, if it's on this clamp.
fn Clamp.hit(self, place: Point) -> F64? {
  if @covers(place) { @middle().distance_to(place) } else { none }
}

// The gap, if it's small enough for a press there to be meant for this clamp.
fn Clamp.near_miss(self, place: Point) -> F64? {
  gap = @gap_to(place)
  if gap < wire_leeway or @span.distance_to(place) < span_leeway { gap } else { none }
}

// Here and below, `clamps` has one item for each hand, which is none if that hand isn't a clamp.
pub spec fn is_on_any(clamps: [Clamp?], place: Point) -> Bool {
  clamps.any(item => item is some(clamp) and clamp.covers(place))
}

// Whether a place is on this clamp, and on none whose middle is nearer.
pub spec fn is_pressed(clamps: [Clamp?], i: Int, place: Point) -> Bool {
  0 <= i < clamps.size
    and clamps[i] is some(clamp)
    and clamp.covers(place)
    and not clamps.any(item => {
      item is some(other)
        and other.covers(place)
        and other.middle().distance_to(place) < clamp.middle().distance_to(place)
    })
}

// A press that isn't on any clamp takes the one that it misses by least, if that's close enough.
pub fn find_pressed(clamps: [Clamp?], place: Point) -> Int? {
  claim if is_on_any(clamps, place) { result is some(i) and is_pressed(clamps, i, place) }

  find_least(clamps, clamp => clamp.hit(place))
    else find_least(clamps, clamp => clamp.near_miss(place))
}

// The clamp that measures least, of those that have a measure.
fn find_least(clamps: [Clamp?], measure: fn(Clamp) -> F64?) -> Int? {
  measures = List.filled_by(clamps.size, i => i).filter_map(i => (i, try measure(try clamps[i])))
  (try measures.min_by(((_, size)) => size)).0
}

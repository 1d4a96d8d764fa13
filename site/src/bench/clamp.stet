// The shape of a clamp, which is both what's drawn and what's pressed to take it off.
import ../plane/point { Point, Segment }
import ./hand { finger_radius }

pub const pad_radius = 0.022
pub const wire_width = 0.018

// How far a press can miss the wire, or the rubber that's being squeezed.
const wire_leeway = 0.02
const span_leeway = 1.5 * finger_radius

// A pad lies just past each end of the span, and a half circle of wire joins them on its right.
pub data Clamp { span: Segment }

pub fn Clamp.middle(self) -> Point { @span.at(0.5) }
pub fn Clamp.bow_radius(self) -> F64 { @span.length() / 2.0 + pad_radius }

// From the middle of one pad to the middle of the other. A pinch has the same pads.
pub fn pads_round(span: Segment) -> Segment {
  out = span.direction() * pad_radius
  Segment { from: span.from - out, to: span.to + out }
}

// How far a place is outside the pads, the bow and the space that they enclose.
pub fn Clamp.gap_to(self, place: Point) -> F64 {
  past_pads = pads_round(@span).distance_to(place) - pad_radius
  past_bow = @middle().distance_to(place) - @bow_radius() - wire_width / 2.0
  if @span.side_of(place) > 0.0 { min(past_pads, past_bow) } else { past_pads }
}

pub fn Clamp.covers(self, place: Point) -> Bool { @gap_to(place) <= 0.0 }

// The gap, if it's small enough for a press there to be meant for this clamp.
pub fn Clamp.near_miss(self, place: Point) -> F64? {
  gap = @gap_to(place)
  if gap < wire_leeway or @span.distance_to(place) < span_leeway { gap } else { none }
}

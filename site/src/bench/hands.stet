// Every pointer that's down, and every clamp that one has left behind.
import bytes { Bytes }
import ../plane/point { Point, Segment }
import ../rubber/body { Body }
import ../rubber/snip { Cut }
import ./clamp { find_pressed, is_on_any, is_pressed }
import ./fingers { Pinch }
import ./fitting { Fitting }
import ./hand { Hand, Tool }

pub type Hands { all: List<Hand> }
pub Hands is Bytes

pub fn Hands.new() -> Hands { Hands { all: [] } }

// Whether a pointer is down with the scissors.
pub spec fn Hands.has_scissors(self, pointer: Int) -> Bool {
  @all.any(hand => hand.pointer == pointer and hand.tool == :snip)
}

// Each pinch or clamp, with its reach and the place that it was dragged to.
pub spec fn Hands.holds(self) -> [(Pinch, Point, Point)] { @all.flat_map(Hand.holds) }

pub spec fn Hands.are_let_go(self) -> Bool { @all.all(hand => hand.pointer is none) }

pub fn Hands.press(edit self, body: Body, pointer: Int, tool: Tool, place: Point) {
  // A press on a clamp takes off just that one, and adds nothing.
  spec others = (old @all).filter(hand => hand.pointer != pointer)
  spec clamps = others.map(hand => hand.clamp(body))
  claim if tool == :clamp and is_on_any(clamps, place) {
    any i in 0..others.size {
      is_pressed(clamps, i, place) and identical(@all, others[..i] + others[i + 1..])
    }
  }

  @cancel(pointer)
  if tool == :clamp and find_pressed(@all.map(hand => hand.clamp(body)), place) is some(pressed) {
    _ = @all.remove(pressed)
    return
  }

  if Hand.pressing(body, pointer, tool, place) is some(hand) { @all.push(hand) }
}

pub fn Hands.move(edit self, pointer: Int, place: Point) {
  claim every other: Int { @has_scissors(other) == (old self).has_scissors(other) }

  for edit hand in @all {
    if hand.pointer == pointer { hand.place = place }
  }
}

// The line that a pointer has drawn with the scissors.
pub fn Hands.line_drawn_by(self, pointer: Int) -> Segment? {
  (try @all.first_where(hand => hand.pointer == pointer)).drawn_line()
}

// Takes hold again after a snip, wherever there's still rubber to hold.
pub fn Hands.refit(edit self, cut: Cut) {
  claim every other: Int {
    if @has_scissors(other) { (old self).has_scissors(other) }
  }

  @all = @all.filter_map(hand => hand.refitted(cut))
}

pub fn Hands.lift(edit self, pointer: Int) {
  claim every other: Int {
    @has_scissors(other) == (other != pointer and (old self).has_scissors(other))
  }

  for edit hand in @all {
    if hand.pointer == pointer and hand.tool == :clamp { hand.pointer = none }
  }

  @cancel(pointer)
}

// Ends a gesture as if it had never begun.
pub fn Hands.cancel(edit self, pointer: Int) { @all.retain(hand => hand.pointer != pointer) }

pub fn Hands.clamp_count(self) -> Int { @all.count(hand => hand.pointer is none) }

// Turns each pinch that's being held into a clamp.
pub fn Hands.clamp_pinches(edit self) {
  claim identical(@holds(), old @holds())
  claim @all.all(hand => hand.pointer is none or hand.holds().is_empty())

  @all = @all.map(hand => hand.clamped())
}

// Leaves just the clamps that have been let go.
pub fn Hands.cancel_all(edit self) {
  spec has_no_pinch = (old @all).all(hand => hand.pointer is none or hand.holds().is_empty())
  claim if has_no_pinch { identical(@holds(), old @holds()) }

  prove if has_no_pinch {
    identical(@all.filter(hand => hand.pointer is none).flat_map(Hand.holds), @holds())
  } by {
    filter_flat_map(@all, hand => hand.pointer is none, Hand.holds)
  }

  @all.retain(hand => hand.pointer is none)
}

pub fn Hands.act(edit self, edit body: Body) {
  for edit hand in @all { hand.act(edit body) }
}

// Where each pinch, clamp and fingertip is.
pub fn Hands.places(self, body: Body) -> List<Point> { @all.filter_map(hand => hand.touch(body)) }

pub fn Hands.fittings(self, body: Body) -> List<Fitting> { @all.map(hand => hand.fitting(body)) }

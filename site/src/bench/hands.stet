// Every pointer that's down, and every clamp that one has left behind.
import bytes { Bytes }
import ../plane/point { Point, Segment }
import ../rubber/body { Body }
import ../rubber/snip { Cut }
import ./clamp { Clamp }
import ./fitting { Fitting }
import ./hand { Fingertip, Pinch }

pub type Tool = pinch | clamp | snip

// `reach` is from the pointer to the spot that it took hold of.
type Deed = holding(pinch: Pinch, reach: Point) | shoving(Fingertip) | aiming(from: Point)

// A clamp that has been left on the rubber has no pointer.
type Hand { pointer: Int?, tool: Tool, place: Point, deed: Deed }
  claim (@deed is :aiming(_)) == (@tool == :snip)

pub Hand is Bytes

pub type Hands { all: List<Hand> }
pub Hands is Bytes

pub fn Hands.new() -> Hands { Hands { all: [] } }

// Whether a pointer is down with the scissors.
pub spec fn Hands.has_scissors(self, pointer: Int) -> Bool {
  @all.any(hand => hand.pointer == pointer and hand.tool == :snip)
}

// Each pinch or clamp, with its reach and the place that it was dragged to.
pub spec fn Hands.holds(self) -> [(Pinch, Point, Point)] { @all.flat_map(Hand.holds) }

spec fn Hand.holds(self) -> List<(Pinch, Point, Point)> {
  if @deed is :holding(pinch, reach) { [(pinch, reach, @place)] } else { [] }
}

pub spec fn Hands.are_let_go(self) -> Bool { @all.all(hand => hand.pointer is none) }

pub fn Hands.press(edit self, body: Body, pointer: Int, tool: Tool, place: Point) {
  // A press on a clamp takes off just that one, and adds nothing.
  spec others = (old @all).filter(hand => hand.pointer != pointer)
  claim if tool == :clamp and others.any(hand => hand.is_clamp_over(body, place)) {
    any i in 0..others.size {
      is_pressed(others, i, body, place) and identical(@all, others[..i] + others[i + 1..])
    }
  }

  @cancel(pointer)
  if tool == :clamp and @find_pressed_clamp(body, place) is some(clamp) {
    _ = @all.remove(clamp)
    return
  }

  deed = deed_for(body, tool, place) else return
  @all.push(Hand { pointer, tool, place, deed })
}

fn deed_for(body: Body, tool: Tool, place: Point) -> Deed? {
  if tool == :snip { return :aiming(place) }
  if Pinch.at(body, place) is some(pinch) { return :holding(pinch, pinch.place(body) - place) }
  if tool == :pinch { :shoving(Fingertip { place }) } else { none }
}

// It's a clamp from the press that puts it on.
fn Hand.clamp(self, body: Body) -> Clamp? {
  if @tool == :clamp and @deed is :holding(pinch, _) {
    Clamp { span: pinch.span(body) }
  } else {
    none
  }
}

fn Hand.is_clamp_over(self, body: Body, place: Point) -> Bool {
  @clamp(body) is some(clamp) and clamp.covers(place)
}

fn Hand.middle_distance(self, body: Body, place: Point) -> F64 {
  if @clamp(body) is some(clamp) { clamp.middle().distance_to(place) } else { F64.infinity() }
}

// Whether a place is on this clamp, and on none whose middle is nearer.
spec fn is_pressed(hands: [Hand], i: Int, body: Body, place: Point) -> Bool {
  0 <= i < hands.size and hands[i].is_clamp_over(body, place) and not hands.any(other => {
    other.is_clamp_over(body, place)
      and other.middle_distance(body, place) < hands[i].middle_distance(body, place)
  })
}

// A press that isn't on any clamp takes the one that it misses by least, if that's close enough.
fn Hands.find_pressed_clamp(self, body: Body, place: Point) -> Int? {
  claim if @all.any(hand => hand.is_clamp_over(body, place)) {
    result is some(i) and is_pressed(@all, i, body, place)
  }

  indexes = List.filled_by(@all.size, i => i)
  under = indexes.filter(i => @all[i].is_clamp_over(body, place))
  if not under.is_empty() {
    return under.min_by(i => @all[i].middle_distance(body, place))
  }

  gaps = indexes.filter_map(i => (i, try (try @all[i].clamp(body)).near_miss(place)))
  (try gaps.min_by(((_, gap)) => gap)).0
}

pub fn Hands.move(edit self, pointer: Int, place: Point) {
  claim every other: Int { @has_scissors(other) == (old self).has_scissors(other) }

  for edit hand in @all {
    if hand.pointer == pointer { hand.place = place }
  }
}

// The line that a pointer has drawn with the scissors.
pub fn Hands.blade_of(self, pointer: Int) -> Segment? {
  hand = try @all.first_where(other => other.pointer == pointer)
  if hand.deed is :aiming(from) { Segment { from, to: hand.place } } else { none }
}

// Takes hold again after a snip, wherever there's still rubber to hold.
pub fn Hands.refit(edit self, cut: Cut) {
  claim every other: Int {
    if @has_scissors(other) { (old self).has_scissors(other) }
  }

  @all = @all.filter_map(hand => hand.refitted(cut))
}

fn Hand.refitted(self, cut: Cut) -> Hand? {
  :holding(pinch, reach) = @deed else return self
  Hand { ..self, deed: :holding(try pinch.refitted(cut), reach) }
}

pub fn Hands.lift(edit self, pointer: Int) {
  claim every other: Int {
    @has_scissors(other) == (other != pointer and (old self).has_scissors(other))
  }

  for edit hand in @all {
    if hand.pointer == pointer and hand.tool == :clamp { hand.pointer = none }
  }

  @cancel(pointer)
}

// Ends a gesture as if it had never begun.
pub fn Hands.cancel(edit self, pointer: Int) { @all.retain(hand => hand.pointer != pointer) }

pub fn Hands.clamp_count(self) -> Int { @all.count(hand => hand.pointer is none) }

// Turns each pinch that's being held into a clamp.
pub fn Hands.clamp_pinches(edit self) {
  claim identical(@holds(), old @holds())
  claim @all.all(hand => hand.pointer is none or hand.holds().is_empty())

  @all = @all.map(hand => hand.clamped())
}

fn Hand.clamped(self) -> Hand {
  if @deed is :holding(_, _) { Hand { ..self, pointer: none, tool: :clamp } } else { self }
}

// Leaves just the clamps that have been let go.
pub fn Hands.cancel_all(edit self) {
  spec has_no_pinch = (old @all).all(hand => hand.pointer is none or hand.holds().is_empty())
  claim if has_no_pinch { identical(@holds(), old @holds()) }

  prove if has_no_pinch {
    identical(@all.filter(hand => hand.pointer is none).flat_map(Hand.holds), @holds())
  } by {
    filter_flat_map(@all, hand => hand.pointer is none, Hand.holds)
  }

  @all.retain(hand => hand.pointer is none)
}

pub fn Hands.act(edit self, edit body: Body) {
  for edit hand in @all {
    match edit hand.deed {
      :holding(pinch, reach) => pinch.act(edit body, hand.place + reach)
      :shoving(fingertip) => fingertip.act(edit body, hand.place)
      :aiming(_) => {}
    }
  }
}

// Where each pinch, clamp and fingertip is.
pub fn Hands.places(self, body: Body) -> List<Point> {
  @all.filter_map(hand => match hand.deed {
    :holding(pinch, _) => pinch.place(body)
    :shoving(fingertip) => fingertip.place
    :aiming(_) => none
  })
}

pub fn Hands.fittings(self, body: Body) -> List<Fitting> {
  @all.map(hand => match hand.deed {
    :holding(pinch, _) if hand.tool == :clamp => Fitting.clamp(pinch.span(body))
    :holding(pinch, _) => Fitting.pinch(pinch.span(body))
    :shoving(fingertip) => Fitting.fingertip(fingertip.place)
    :aiming(from) => Fitting.blade(Segment { from, to: hand.place })
  })
}

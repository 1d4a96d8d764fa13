// One pointer that's down on the table, or one clamp that a pointer has left behind.
import bytes { Bytes }
import ../plane/point { Point, Segment }
import ../rubber/body { Body }
import ../rubber/snip { Cut }
import ./clamp { Clamp }
import ./fingers { Fingertip, Pinch }
import ./fitting { Fitting }

pub type Tool = pinch | clamp | snip

// `reach` is from the pointer to the spot that it took hold of.
type Deed = holding(pinch: Pinch, reach: Point) | shoving(Fingertip) | aiming(from: Point)

// A clamp that has been left on the rubber has no pointer.
pub type Hand { pub pointer: Int?, pub readonly tool: Tool, pub place: Point, deed: Deed }
  claim (@deed is :aiming(_)) == (@tool == :snip)

pub Hand is Bytes

// Returns none for a clamp that has no rubber to hold.
pub fn Hand.pressing(body: Body, pointer: Int, tool: Tool, place: Point) -> Hand? {
  Hand { pointer, tool, place, deed: try deed_for(body, tool, place) }
}

fn deed_for(body: Body, tool: Tool, place: Point) -> Deed? {
  if tool == :snip { return :aiming(place) }
  if Pinch.at(body, place) is some(pinch) { return :holding(pinch, pinch.place(body) - place) }
  if tool == :pinch { :shoving(Fingertip { place }) } else { none }
}

// Its pinch or clamp, if it has one, with its reach and the place that it was dragged to.
pub spec fn Hand.holds(self) -> List<(Pinch, Point, Point)> {
  if @deed is :holding(pinch, reach) { [(pinch, reach, @place)] } else { [] }
}

// It's a clamp from the press that puts it on.
pub fn Hand.clamp(self, body: Body) -> Clamp? {
  if @tool == :clamp and @deed is :holding(pinch, _) {
    Clamp { span: pinch.span(body) }
  } else {
    none
  }
}

// Turns a pinch into a clamp that's been let go.
pub fn Hand.clamped(self) -> Hand {
  if @deed is :holding(_, _) { Hand { ..self, pointer: none, tool: :clamp } } else { self }
}

// The line that it has drawn, if it has the scissors.
pub fn Hand.drawn_line(self) -> Segment? {
  if @deed is :aiming(from) { Segment { from, to: @place } } else { none }
}

pub fn Hand.refitted(self, cut: Cut) -> Hand? {
  :holding(pinch, reach) = @deed else return self
  Hand { ..self, deed: :holding(try pinch.refitted(cut), reach) }
}

pub fn Hand.act(edit self, edit body: Body) {
  match edit @deed {
    :holding(pinch, reach) => pinch.act(edit body, @place + reach)
    :shoving(fingertip) => fingertip.act(edit body, @place)
    :aiming(_) => {}
  }
}

// Where its pinch, clamp or fingertip is, which may lag behind the pointer.
pub fn Hand.touch(self, body: Body) -> Point? {
  match @deed {
    :holding(pinch, _) => pinch.place(body)
    :shoving(fingertip) => fingertip.place
    :aiming(_) => none
  }
}

pub fn Hand.fitting(self, body: Body) -> Fitting {
  match @deed {
    :holding(pinch, _) if @tool == :clamp => :clamp(pinch.span(body))
    :holding(pinch, _) => :pinch(pinch.span(body))
    :shoving(fingertip) => :fingertip(fingertip.place)
    :aiming(from) => :blade(Segment { from, to: @place })
  }
}

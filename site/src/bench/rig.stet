// The ways to load a whole word at once.
import ../plane/point { Point }
import ../plane/rect { Rect }

pub type Percent = Int where 0 <= it <= 100

// `play` is how far a load can move any spot on a capital from its place, in ems.
pub table Rig | label: Str  | load_label: Str | play: F64 {
  vise        | "In a vise" | "Squeeze"       | 0.06
  pins        | "Pinned"    | "Lean"          | 0.12
  threads     | "Hanging"   | "Weight"        | 0.09
}

// The weight of a square em of rubber. The table is level until a load tips it.
pub fn Rig.weight(self, load: Percent) -> Point {
  heaviest = match self {
    :vise => Point {}
    :pins => Point(0.04, 0.0)
    :threads => Point(0.0, 0.1)
  }

  heaviest * (F64(load) / 100.0)
}

// An open vise stands this far clear of the word, and touches it at this share of the full load.
const clearance = 0.1
const first_touch = 0.1

// The share of the word's width and height that a closed vise takes away.
const most_narrowing = 0.11
const most_flattening = 0.09

// Where the vise's four jaws stand. `slack` is the room that there is between the letters.
pub fn jaws(word: Rect, slack: F64, load: Percent) -> Rect {
  share = F64(load) / 100.0
  open = word.grown(clearance, clearance)
  snug = word.grown(-slack / 2.0, 0.0)
  closed = snug.grown(-snug.width() * most_narrowing / 2.0, -snug.height() * most_flattening / 2.0)
  if share < first_touch { return open + (snug - open) * (share / first_touch) }
  snug + (closed - snug) * ((share - first_touch) / (1.0 - first_touch))
}

// How a word would shrink toward its middle, if all of it gave way evenly.
pub data Squeeze { middle: Point = Point {}, scale: Point = Point(1.0, 1.0) }

// Jaws that are still open don't stretch the word.
pub fn Squeeze.between(jaws: Rect, word: Rect) -> Squeeze {
  opening = max(0.0, word.top - jaws.top)
  room = jaws.grown(-opening, -opening)
  Squeeze {
    middle: word.middle(),
    scale: Point(room.width() / word.width(), room.height() / word.height()),
  }
}

pub fn Squeeze.moved(self, point: Point) -> Point { @middle + (point - @middle).scaled(@scale) }

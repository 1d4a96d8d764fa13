// Sets a word on one baseline, with its letters tight but not touching, and casts it in rubber.
import ../plane/point { Point }
import ../plane/rect { Rect }
import ../rubber/mesh { Mesh, Triangle }
import ../rubber/mold
import ./outline { outline_of }
import ./typeface { Glyph, Typeface }
import ./word { Word }

const letter_gap = 0.03
const space_width = 0.25

// A letter may reach this share of its width under or over its neighbor, as the A does in "VA".
const deepest_tuck = 0.2

// A short word is drawn larger, so it gets smaller triangles.
table grain_for(length: Int) -> F64 {
  0..=4 => 0.021
  5..=7 => 0.027
  else  => 0.034
}

// `shifts` has how far each character was moved to its place. `slack` is how much narrower the word
// would be if its letters touched, and its spaces stayed.
pub data Casting { mesh: Mesh = Mesh {}, grain: F64, shifts: List<Point> = [], slack: F64 = 0.0 }

// The rubber of one character, if it were cast alone.
fn cast_alone(character: Char, face: Typeface, grain: F64) -> Mesh {
  mold.cast(outline_of(face.glyph(character), grain), grain)
}

// Whether a mesh is made of these characters and nothing else, in order, each moved by its shift.
spec fn spells(
  nodes: [Point],
  triangles: [Triangle],
  characters: [Char],
  shifts: [Point],
  face: Typeface,
  grain: F64,
) -> Bool {
  if characters.size != shifts.size { return false }
  if characters.is_empty() { return nodes.is_empty() and triangles.is_empty() }
  last = characters.size - 1
  letter = cast_alone(characters[last], face, grain)
  first_node = nodes.size - letter.nodes.size
  first_triangle = triangles.size - letter.triangles.size
  first_node >= 0
    and first_triangle >= 0
    and (every i, node in letter.nodes { identical(nodes[first_node + i], node + shifts[last]) })
    and (every i, own in letter.triangles {
      triangles[first_triangle + i].is_after(own, first_node)
    })
    and spells(
      nodes[..first_node],
      triangles[..first_triangle],
      characters[..last],
      shifts[..last],
      face,
      grain,
    )
}

pub fn cast_word(word: Word, face: Typeface) -> Casting {
  claim spells(
    result.mesh.nodes, result.mesh.triangles, word.characters, result.shifts, face, result.grain,
  )
  claim result.shifts.all(shift => shift.y == 0.0)

  var casting = Casting { grain: grain_for(word.characters.size) }, line = Line {}
  for done, glyph in glyphs_for(word, face) {
    invariant spells(
      casting.mesh.nodes,
      casting.mesh.triangles,
      word.characters[..done],
      casting.shifts,
      face,
      casting.grain,
    )

    rings = outline_of(glyph, casting.grain)
    shift = line.add(rings.flat_map(ring => ring.points))
    casting.mesh.add(mold.cast(rings, casting.grain), shift)
    casting.shifts.push(shift)
  }

  casting.slack = line.slack
  casting
}

fn glyphs_for(word: Word, face: Typeface) -> List<Glyph> {
  claim result.map(glyph => glyph.character) == word.characters
  claim every i, glyph in result { glyph == face.glyph(word.characters[i]) }

  word.characters.map(character => face.glyph(character))
}

// The outlines that have been set so far, and the space that's due before the next.
type Line { points: List<Point> = [], last: Rect = Rect {}, space: F64 = 0.0, slack: F64 = 0.0 }

// Sets a letter after the others, and returns how far that moved it. A space has no points.
fn Line.add(edit self, points: [Point]) -> Point {
  if points.is_empty() {
    @space += space_width
    return Point {}
  }

  var shift = Point {}
  if not @points.is_empty() {
    shift.x = @tightest_shift(points)
    if @space == 0.0 { @slack += letter_gap }
  }

  placed = points.map(point => point + shift)
  @space = 0.0
  @last = Rect.around(placed)
  @points.append(placed)
  shift
}

// A space is kept clear in every direction, or a v that's tucked under a T would use up half of it.
fn Line.tightest_shift(self, points: [Point]) -> F64 {
  bounds = Rect.around(points)
  gap = letter_gap + @space
  var shift = @last.right - bounds.left - deepest_tuck * min(bounds.width(), @last.width()) + @space
  for placed in @points {
    for point in points {
      room = gap * gap - (placed.y - point.y).powi(2)
      if room > 0.0 { shift = max(shift, placed.x - point.x + room.sqrt()) }
    }
  }

  shift
}

import ../plane/ring { winding }
import ./alphabet

fn mesh_of(text: Str, face: Typeface) -> Mesh { cast_word(Word.read(text), face).mesh }

// This counts holes by Euler's formula, which knows nothing of outlines.
fn holes_in(mesh: Mesh) -> Int {
  edges = (3 * mesh.triangles.size + mesh.rim().size) / 2
  mesh.pieces().size - (mesh.nodes.size - edges + mesh.triangles.size)
}

// These were counted by eye, as (pieces, holes, characters).
const proper_shapes: List<(Int, Int, Text)> = [
  (1, 0, "CEFGHIJKLMNSTUVWXYZcfhklmnrstuvwxyz12357.,'-ÇçßΩλЖш"),
  (1, 1, "ADOPQRabdegopq0469#&@ÆðąęΔαδДЯю"),
  (1, 2, "B8ØæΦθВф"),
  (2, 0, "ij!?:;=\"ÉñšЙ"),
  (2, 1, "éàôΘЫ"),
  (2, 2, "å"),
  (3, 0, "ÜïΞ"),
  (3, 1, "Äöё"),
  (3, 2, "%"),
]

test "each letter has its proper pieces and holes" {
  face = each(Typeface.all)
  for (pieces, holes, characters) in proper_shapes {
    for character in characters.chars {
      mesh = mesh_of("{character}", face)
      expect (character, mesh.pieces().size, holes_in(mesh)) == (character, pieces, holes)
    }
  }
}

// Triangles that all face one way, and whose rim is the outline, cover it exactly once.
test "every character's triangles fill its outline exactly, in every typeface and grain" {
  set_time_limit(120s)
  (face, grain) = (each(Typeface.all), grain_for(each(1, 5, 12)))
  for character in alphabet.characters {
    rings = outline_of(face.glyph(character), grain)
    outline = rings.flat_map(ring => ring.edges())
    mesh = mold.cast(rings, grain)
    rim = mesh.rim()
    expect (character, rim.size) == (character, outline.size)
    expect rim.all(edge => mesh.nodes[edge.to].distance_to(outline[edge.from].to) < 0.00001)
    expect mesh.triangles.all(triangle => triangle.area(mesh.nodes) > 0.0)
    expect mesh.pieces().size == rings.count(ring => ring.area() > 0.0)
    expect holes_in(mesh) == rings.count(ring => ring.area() < 0.0)
  }
}

test "letters stand in the order typed, a small gap apart, or a space" {
  mesh = mesh_of("I- l", :sans)
  [tall, dash, taller] = mesh.pieces()
      .map(piece => Rect.around(piece.map(node => mesh.nodes[node])))
    else panic("there are three pieces")
  expect dash.height() < tall.height() < taller.height()
  expect (dash.left - tall.right).is_near(0.03, 0.005)
  expect (taller.left - dash.right).is_near(0.28, 0.005)
}

test "a space is as wide after an overhang as anywhere else" {
  mesh = mesh_of(each("T v", "Y c", "7 j", "L V", "I I"), each(Typeface.all))
  pieces = mesh.pieces()
  for node in pieces[0] {
    for other in pieces[1..].flat_map(piece => piece) {
      expect mesh.nodes[node].distance_to(mesh.nodes[other]) > 0.275
    }
  }
}

type Picks = List<u16> where it.size <= 4

test "no letter is cast inside another" (picks: Picks, face: Typeface) {
  var text = ""
  for pick in picks {
    text.push_char(alphabet.characters[pick % alphabet.characters.size])
  }

  mesh = mesh_of(text.pad_end(12), face)
  rim = mesh.rim().map(edge => edge.segment(mesh.nodes))
  expect rim.all(edge => winding(rim, edge.at(0.5) - edge.direction().turned() * 1e-7) == 0)
}

type Dozen = List<u16> where it.size <= 12

test "the letters of any word stand left to right, each with its own pieces and holes" (
  picks: Dozen,
  face: Typeface,
) {
  word = Word {
    characters: picks.map(pick => alphabet.characters[pick % alphabet.characters.size]),
  }

  casting = cast_word(word, face)
  var pieces = 0, holes = 0, before: Rect? = none
  for i, character in word.characters {
    rings = outline_of(face.glyph(character), casting.grain)
    if rings.is_empty() { continue }
    pieces += rings.count(ring => ring.area() > 0.0)
    holes += rings.count(ring => ring.area() < 0.0)
    bounds =
      Rect.around(rings.flat_map(ring => ring.points).map(point => point + casting.shifts[i]))
    expect before is none
      or before is some(left) and left.middle().x < bounds.left and left.right < bounds.middle().x
    before = bounds
  }

  expect (casting.mesh.pieces().size, holes_in(casting.mesh)) == (pieces, holes)
}

expect mesh_of("  ", :serif) == Mesh {}

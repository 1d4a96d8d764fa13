import ./alphabet
import ./typeface { Typeface }

const grain = 0.03

fn pieces_and_holes(face: Typeface, character: Char) -> (Int, Int) {
  rings = outline_of(face.glyph(character), grain)
  (rings.count(ring => ring.area() > 0.0), rings.count(ring => ring.area() < 0.0))
}

test "a sans I keeps its four corners, and its area" {
  [ring] = outline_of(Typeface.sans.glyph('I'), grain) else panic("an I has one ring")
  expect List.filled_by(ring.points.size, i => ring.turn_at(i)).count(turn => turn > 1.5) == 4
  expect ring.area().is_near(385.0 * 1493.0 / 2048.0 / 2048.0, 0.0001)
}

test "a tail is welded on, but an accent floats" {
  face = each(Typeface.all)
  expect pieces_and_holes(face, 'Ç') == (1, 0)
  expect pieces_and_holes(face, 'ę') == (1, 1)
  expect pieces_and_holes(face, 'é') == (2, 1)
}

test "no outline strays from the font's curves" {
  face = each(Typeface.all)
  for character in alphabet.characters {
    glyph = face.glyph(character)
    curves = glyph.contours.flat_map(knots => traced(knots).edges())
    for edge in outline_of(glyph, grain).flat_map(ring => ring.edges()) {
      expect curves.any(curve => curve.distance_to(edge.at(0.5)) < 0.005)
    }
  }
}

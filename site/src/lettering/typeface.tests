test "a sans I is a rectangle as tall as the capitals" {
  corners =
    Typeface.sans.glyph('I').contours.map(knots => knots.map(knot => (Int(knot.x), Int(knot.y))))
  expect corners == [[(188, 1493), (573, 1493), (573, 0), (188, 0)]]
}

test "an accented letter is the plain one, with the accent above it" {
  face = each(Typeface.all)
  (plain, accented) = (face.glyph('O').contours, face.glyph('Ó').contours)
  expect accented[..2] == plain
  expect accented[2].all(knot => knot.y > 1500)
}

expect Typeface.serif.glyph(' ').contours.is_empty()

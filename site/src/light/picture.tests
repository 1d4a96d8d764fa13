import ./filters { Filters }

const halves = [Triangle { a: 0, b: 1, c: 2 }, Triangle { a: 0, b: 2, c: 3 }]

// The stress changes one way across the screen, and another way down it.
fn stress_at(point: Point) -> Stress { Stress { normal: point.x / 16.0, shear: point.y / 64.0 } }

fn painted(triangles: [Triangle], left: F64, scope: Polariscope) -> Picture {
  square = [Point(left, 4.0), Point(left + 32.0, 4.0), Point(left + 32.0, 36.0), Point(left, 36.0)]
  paint(triangles, square, square.map(stress_at), scope, 100, 50)
}

fn color_at(picture: Picture, x: Int, y: Int) -> Color {
  pixel = picture.pixels[4 * ((y - picture.top) * picture.width + x - picture.left)..]
  Color { red: pixel[0], green: pixel[1], blue: pixel[2] }
}

test "each pixel has the color of the stress at its middle" (filters: Filters) {
  scope = Polariscope(filters)
  picture = painted(halves, 8.0, scope)
  expect (picture.left, picture.top, picture.width, picture.height) == (8, 4, 32, 32)
  for y in 4..36 {
    for x in 8..40 {
      expect color_at(picture, x, y) == scope.color_of(stress_at(Point(F64(x), F64(y)) + 0.5))
    }
  }
}

test "where there's no rubber, the table shows" {
  scope = Polariscope(Filters { back: 0, front: 60 })
  picture = painted(halves[..1], 8.0, scope)
  expect color_at(picture, 20, 17) == scope.backdrop
  expect color_at(picture, 22, 17) != scope.backdrop
}

test "rubber that's off the screen is left out" {
  scope = Polariscope(Filters {})
  expect [-50.0, -22.0, 95.0, 200.0].map(left => painted(halves, left, scope).width)
    == [0, 10, 5, 0]
}

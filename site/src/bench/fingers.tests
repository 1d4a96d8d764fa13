import ../rubber/shape_helpers { bar, body_of, orders_at, peak_orders }

fn two_bars() -> Body { body_of([bar(0.0, 0.0, 0.8, 0.2), bar(0.0, 0.22, 0.8, 0.2)]) }

fn pinched(edit body: Body, point: Point, carried: Point) -> Pinch {
  var pinch = Pinch.at(body, point) else panic("there's rubber there")
  goal = pinch.place(body) + carried
  for _ in 0..15_000 {
    pinch.act(edit body, goal)
    body.step(Point {})
  }

  pinch
}

expect Pinch.at(two_bars(), Point(0.4, -0.1)) is none

test "a pinch squeezes straight across its own stroke, and only lights that part" {
  var body = two_bars()
  span = pinched(edit body, Point(0.3, 0.18), Point {}).span(body)
  expect span.at(0.5).distance_to(Point(0.3, 0.1)) < 0.02 and 0.18 < span.length() < 0.2
  expect orders_at(body, 0.3, 0.1) > 4.0 and orders_at(body, 0.75, 0.1) < 0.02
  expect orders_at(body, 0.3, 0.22) < 1e-6
}

test "a pinch carries a loose piece without turning it" {
  var body = two_bars()
  _ = pinched(edit body, Point(0.3, 0.1), Point(0.5, -1.0))
  expect body.positions[0].distance_to(Point(0.5, -1.0)) < 0.01
}

test "a fingertip shoves a piece ahead of it" {
  var body = body_of([bar(0.0, 0.0, 0.2, 0.6)]), finger = Fingertip { place: Point(-0.2, 0.3) }
  var brightest = 0.0
  for _ in 0..1500 {
    finger.act(edit body, Point(0.2, 0.3))
    body.step(Point {})
    brightest = max(brightest, peak_orders(body))
  }

  expect body.positions.all(point => point.x > 0.2) and brightest > 3.0
}

import math { pi }
import ./element { orders_per_stress }
import ./mesh { Triangle }
import ./shape_helpers { bar, body_of, disc, node_at, orders_at, peak_orders, stretch }

test "rubber that's only moved and turned has no stress" (degrees: u8, across: i8) {
  body = body_of([disc(0.1)])
  turn = Point(F64(degrees).to_radians().cos(), F64(degrees).to_radians().sin())
  moved = body.positions.map(point => point * turn + Point(F64(across), 1.0))
  expect body.elements.all(element => element.stress(moved).orders() < 1e-6)
}

test "a stress turns with the rubber" {
  body = body_of([disc(0.1)])
  eighth_turn = Point(1.0, 1.0).unit()
  moved = body.positions.map(point => Point(1.01 * point.x, point.y) * eighth_turn)
  stress = body.elements[0].stress(moved) / orders_per_stress
  expect stress.normal.is_near(0.0, 1e-9) and stress.shear.is_near(0.02, 1e-9)
}

test "rubber that falls freely has no stress" {
  var body = body_of([bar(0.0, 0.0, 0.4, 0.2)])
  for _ in 0..500 { body.step(Point(0.0, 1e-6)) }
  expect body.positions[0].y > 0.1 and peak_orders(body) < 1e-6
}

test "a stretched bar follows Hooke's law, and goes dark when it's let go" {
  var body = body_of([bar(0.0, 0.0, 0.8, 0.2)])
  stretch(edit body, 0.8, 0.03)
  stress = body.stresses()[node_at(body, 0.4, 0.1)] / orders_per_stress
  expect stress.normal.is_near(0.03, 0.0003) and stress.shear.is_near(0.0, 0.0003)

  // Rubber's Young's modulus is three times its shear modulus, and its Poisson's ratio is a half.
  size = body.positions[node_at(body, 0.8, 0.2)] - body.positions[node_at(body, 0.0, 0.0)]
  expect size.x.is_near(0.808, 0.0001) and size.y.is_near(0.199, 0.0001)

  for _ in 0..20_000 { body.step(Point {}) }
  expect body.is_still() and peak_orders(body) < 0.0005
}

test "the middle of a pinched disc has the stress 8P / πD" {
  var body = body_of([disc(0.25)])
  (top, bottom) = (node_at(body, 0.0, -0.25), node_at(body, 0.0, 0.25))
  for _ in 0..12_000 {
    pinch = (body.positions[bottom] - body.positions[top]).unit() * 0.002
    body.forces[top] += pinch
    body.forces[bottom] -= pinch
    body.step(Point {})
  }

  expected = orders_per_stress * 8.0 * 0.002 / (pi * 0.5)
  expect orders_at(body, 0.0, 0.0).is_near(expected, 0.02 * expected)
}

test "a sliver that a snip has left comes to rest, however thin it is" {
  nodes: List<Point> = [
    Point {},
    Point(0.01, -each(0.01, 0.003, 0.0003, 0.00003)),
    Point(0.02, 0.0),
  ]
  var body = Body(Mesh { nodes, triangles: [Triangle { a: 0, b: 1, c: 2 }] }, 0.02)
  body.forces[1] += Point(0.0, 1e-9)
  for _ in 0..2000 { body.step(Point {}) }
  expect peak_orders(body) < 1e-6
}

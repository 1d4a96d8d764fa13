import ../plane/point { Point, Segment }
import ./shape_helpers { bar, body_of, grain, orders_at, peak_orders, stretch }

fn plank() -> Body { body_of([bar(0.0, 0.0, 0.8, 0.3)]) }

fn cut(body: Body, from: Point, to: Point) -> Body {
  snipped(body, Blade { line: Segment { from, to } })?.body else panic("the blade missed")
}

fn area_of(body: Body) -> F64 {
  body.mesh.triangles.sum(triangle => triangle.area(body.mesh.nodes))
}

expect snipped(plank(), Blade { line: Segment { from: Point(0.0, -0.02), to: Point(0.8, -0.02) } })
  is none

test "a cut right across makes two pieces, and takes away only the slot" {
  halves = cut(plank(), Point(0.31, -0.1), Point(0.31, 0.4))
  expect halves.mesh.pieces().size == 2
  expect area_of(halves).is_near(0.77 * 0.3, 0.0001)
}

test "stress piles up at the tip of a notch" {
  var body = cut(plank(), Point(0.4, -0.1), Point(0.4, 0.06))
  expect body.mesh.pieces().size == 1
  stretch(edit body, 0.8, 0.01)

  // The bands of a crack make a lobe on each side of its tip. Their stress is K / √(2πr), which
  // here is 1.4 times the plain bar's.
  for x in [0.36, 0.44] {
    expect 1.3 < orders_at(body, x, 0.065) / orders_at(body, 0.1, 0.15) < 1.55
  }

  expect orders_at(body, 0.385, 0.0) < 0.2 * orders_at(body, 0.1, 0.15)
}

test "the blade cuts the rubber where it is, and not where it was cast" {
  var body = plank()
  while body.positions[0].x < 1.0 { body.step(Point(1e-6, 0.0)) }
  halves = cut(body, Point(1.2, -0.1), Point(1.2, 0.4))
  expect halves.mesh.nodes.all(node => (node.x - 0.2).abs() > 0.01)
  expect halves.positions.all(point => point.x > 0.99) and peak_orders(halves) < 1e-6
}

type Blades = List<(u8, u8, u8, u8)> where it.size <= 8

fn place(across: u8, down: u8) -> Point { Point(F64(across) / 255.0, F64(down) / 510.0) - 0.1 }

test "no snips add rubber, stress it, or leave any across the blade" (blades: Blades) {
  var body = plank()
  for (x1, y1, x2, y2) in blades {
    blade = Segment { from: place(x1, y1), to: place(x2, y2) }
    before = area_of(body)
    body = snipped(body, Blade { line: blade })?.body else continue
    expect -1e-6 < before - area_of(body) < 3.0 * grain * (blade.length() + 3.0 * grain)
    expect body.rim.all(edge => edge.segment(body.positions).crossing(blade) is none)
    for _ in 0..200 { body.step(Point {}) }
    expect body.stresses().all(stress => stress.orders() < 1e-6)
  }
}

// The plank is 0.3 high, and the slot's end is 0.015 past the blade's.
fn slit_to_leave(grains: F64, across: F64) -> Body {
  cut(plank(), Point(across, -0.1), Point(across, 0.285 - grains * grain))
}

test "a slit that leaves a neck keeps it, and one that would leave a hair goes right through" {
  across = 0.4 + F64(each(0..10)) * grain / 10.0
  expect slit_to_leave(0.8, across).mesh.pieces().size == 1
  expect slit_to_leave(each(-0.1, 0.0, 0.05), across).mesh.pieces().size == 2
}

test "no snips leave two parts joined by a single node" (blades: Blades) {
  var body = plank()
  for (x1, y1, x2, y2) in blades {
    body = snipped(body, Blade { line: Segment { from: place(x1, y1), to: place(x2, y2) } })?.body
      else continue
    expect Set.of(body.rim.map(edge => edge.from)).size == body.rim.size
  }
}

import ../plane/point { Segment }
import ../plane/ring { Ring }
import ./blade { Blade }
import ./element { orders_per_stress }
import ./shape_helpers { bar, body_of, disc, grain, node_at, orders_at, peak_orders }
import ./snip { snipped }

// Moves the walls slowly from one place to another, and lets the rubber settle.
fn press(edit body: Body, from: Rect, to: Rect) {
  var contacts = Contacts(body)
  for search in 0..2500 {
    contacts.search(body)
    for _ in 0..steps_per_search {
      contacts.push_apart(edit body)
      keep_inside(edit body, from + (to - from) * min(1.0, F64(search) / 1000.0))
      body.step(Point {})
    }
  }
}

const open = Rect { left: 0.0, top: -1.0, right: 0.61, bottom: 1.0 }

test "blocks that are near but not touching feel nothing" {
  var body = body_of([bar(0.0, 0.0, 0.3, 0.3), bar(0.31, 0.0, grain, 0.3)])
  press(edit body, open.grown(0.1, 0.0), open.grown(0.001, 0.0))
  expect peak_orders(body) < 1e-6
}

test "a squeeze passes from one block to the next, and leaves nothing behind" {
  var body = body_of([bar(0.0, 0.0, 0.3, 0.3), bar(0.31, 0.0, 0.3, 0.3)])
  closed = Rect { ..open, right: 0.57 }
  press(edit body, open, closed)

  // A strain of 5% is a stress of 0.15, less the little that the contacts give.
  for x in [0.15, 0.46] {
    expect 0.135 < orders_at(body, x, 0.15) / orders_per_stress < 0.15
  }

  press(edit body, closed, open.grown(0.2, 0.0))
  expect peak_orders(body) < 0.0005
}

test "a flattened ring meets itself, and doesn't pass through" {
  var body = body_of([disc(0.3), Ring { points: disc(0.18).points.reversed() }])
  walls = Rect { left: -1.0, top: -0.3, right: 1.0, bottom: 0.3 }
  press(edit body, walls, walls.grown(0.0, -0.185))
  (roof, floor) = (node_at(body, 0.0, -0.18), node_at(body, 0.0, 0.18))
  expect (body.positions[floor].y - body.positions[roof].y).abs() < 0.1 * grain
}

test "one side of a thin neck is never taken to have sunk into the other" {
  plank = body_of([bar(0.0, 0.0, 0.4, 0.2)])
  across = 0.2 + F64(each(0..5)) * grain / 5.0
  blade = Segment { from: Point(across, -0.1), to: Point(across, 0.185 - each(0.5, 0.8) * grain) }
  var body = snipped(plank, Blade { line: blade })?.body else panic("the blade missed")
  var contacts = Contacts(body)

  // The slit is pulled wide open, and then let go.
  (left, right) = (node_at(body, 0.0, 0.0), node_at(body, 0.4, 0.0))
  for search in 0..5000 {
    contacts.search(body)
    for _ in 0..steps_per_search {
      pull = (body.positions[right] - body.positions[left]).unit() * 0.005
      if search < 500 {
        body.forces[left] -= pull
        body.forces[right] += pull
      }

      contacts.push_apart(edit body)
      body.step(Point {})
    }
  }

  expect body.mesh.pieces().size == 1 and peak_orders(body) < 0.0005
}

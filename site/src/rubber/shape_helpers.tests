// Plain shapes, whose stresses are in the textbooks.
import math { tau }
import ../plane/point { Point }
import ../plane/ring { Ring }
import ./body { Body }
import ./mold

pub const grain = 0.025

pub fn bar(left: F64, top: F64, width: F64, height: F64) -> Ring {
  (right, bottom) = (left + width, top + height)
  corners = Ring {
    points: [Point(left, top), Point(right, top), Point(right, bottom), Point(left, bottom)],
  }

  points = corners.edges().flat_map(side => {
    count = (side.length() / grain).round().to_int_clamped()
    List.filled_by(count, i => side.at(F64(i) / F64(count)))
  })

  Ring { points }
}

// A disc at the origin.
pub fn disc(radius: F64) -> Ring {
  count = 4 * (tau * radius / grain / 4.0).to_int_clamped()
  angles = List.filled_by(count, i => tau * F64(i) / F64(count))
  Ring { points: angles.map(angle => Point(angle.cos(), angle.sin()) * radius) }
}

pub fn body_of(rings: [Ring]) -> Body { Body(mold.cast(rings, grain), grain) }

// The node that was cast nearest to a place.
pub fn node_at(body: Body, x: F64, y: F64) -> Int {
  Point(x, y).find_nearest(body.mesh.nodes) else panic("there's no rubber")
}

pub fn orders_at(body: Body, x: F64, y: F64) -> F64 {
  body.stresses()[node_at(body, x, y)].orders()
}

pub fn peak_orders(body: Body) -> F64 {
  body.stresses().map(stress => stress.orders()).max() else 0.0
}

// Pulls the left and right ends of a bar apart, until it has settled.
pub fn stretch(edit body: Body, length: F64, tension: F64) {
  ends = body.rim.filter(
    edge => (edge.segment(body.mesh.nodes).at(0.5).x - length / 2.0).abs() > 0.499 * length
  )
  for _ in 0..12_000 {
    for edge in ends {
      pull = (body.mesh.nodes[edge.from] - body.mesh.nodes[edge.to]).turned() * (tension / 2.0)
      body.forces[edge.from] += pull
      body.forces[edge.to] += pull
    }

    body.step(Point {})
  }
}

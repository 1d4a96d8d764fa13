// Turns a glyph's curves into rings of evenly spaced points, which keep its corners sharp.
import ../plane/point { Point }
import ../plane/ring { Ring }
import ./truetype { Knot }
import ./typeface { Glyph, units_per_em }
import ./weld { welded }

const steps_per_curve = 8

// A turn of more than this many radians is a corner.
const corner_turn = 0.4

// A curve gets this many more points for each radian that it turns.
const points_per_radian = 0.7

// `grain` is roughly how far apart the points are.
pub fn outline_of(glyph: Glyph, grain: F64) -> List<Ring> {
  // A lone knot only marks where an accent would go.
  drawn = glyph.contours.filter(knots => knots.size > 2)
  welded(drawn.map(traced)).map(ring => respaced(ring, grain))
}

fn position(knot: Knot) -> Point { Point(F64(knot.x), -F64(knot.y)) / F64(units_per_em) }

// Follows a contour closely, in short straight lines.
fn traced(knots: List<Knot>) -> Ring {
  var points = List<Point>()
  for i, knot in knots {
    bend = position(knot)
    if knot.is_on_curve {
      points.push(bend)
      continue
    }

    from = curve_end(bend, knots[(i - 1).floor_mod(knots.size)])
    to = curve_end(bend, knots[(i + 1) % knots.size])
    for step in 0..steps_per_curve {
      share = F64(step) / F64(steps_per_curve)
      points.push(bend + (from - bend) * (1.0 - share).powi(2) + (to - bend) * share.powi(2))
    }
  }

  Ring {
    points: Ring { points }.edges().filter(edge => edge.length() > 1e-9).map(edge => edge.from),
  }
}

// Between two knots that bend it, a contour passes through the point halfway.
fn curve_end(bend: Point, neighbor: Knot) -> Point {
  if neighbor.is_on_curve { position(neighbor) } else { (bend + position(neighbor)) / 2.0 }
}

fn respaced(ring: Ring, grain: F64) -> Ring {
  size = ring.points.size
  var corners = List.filled_by(size, i => i).filter(i => ring.turn_at(i) > corner_turn)
  if corners.is_empty() { corners.push(0) }
  corners.push(corners[0] + size)

  var points = List<Point>()
  for i in 1..corners.size {
    points.append(spaced_run(ring, corners[i - 1], corners[i], grain))
  }

  Ring { points }
}

// The points from one corner up to the next, leaving that one out.
fn spaced_run(ring: Ring, from: Int, to: Int, grain: F64) -> List<Point> {
  // This is how many points each edge deserves.
  worths = List.filled_by(to - from, i => {
    bend = min(ring.turn_at(from + i), ring.turn_at(from + i + 1))
    ring.edge(from + i).length() / grain
      + if bend > corner_turn { 0.0 } else { bend * points_per_radian }
  })

  total = worths.sum()
  count = total.round().to_int_clamped(low: 1)
  var points = List<Point>(), edge = 0, passed = 0.0
  for i in 0..count {
    wanted = total * F64(i) / F64(count)
    while passed + worths[edge] < wanted {
      passed += worths[edge]
      edge += 1
    }

    points.push(ring.edge(from + edge).at((wanted - passed) / worths[edge]))
  }

  points
}

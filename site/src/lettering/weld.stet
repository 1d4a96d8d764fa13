// A font draws a letter such as Ç as two shapes that touch or overlap. Rubber has to be one piece
// there, so this joins them.
import ../plane/point { Point, Segment }
import ../plane/ring { Ring, winding }

// This is far too small to see.
const hair = 0.00003

pub fn welded(rings: [Ring]) -> List<Ring> {
  // Each ring swells by its own amount, so that edges which only touched now cross.
  shapes = List.filled_by(rings.size, i => swollen(rings[i], hair * F64(i + 1)).edges())
  var exposed = List<Segment>()
  for i, edges in shapes {
    others = (shapes[..i] + shapes[i + 1..]).flat_map(other => other)

    // A hole's edges always lie within the piece that it's a hole in.
    usual = if rings[i].area() < 0.0 { 1 } else { 0 }
    for edge in edges {
      for part in split(edge, others) {
        if winding(others, part.at(0.5)) == usual { exposed.push(part) }
      }
    }
  }

  chained(exposed)
}

fn swollen(ring: Ring, amount: F64) -> Ring {
  points = List.filled_by(ring.points.size, i => {
    heading = ring.edge(i - 1).direction() + ring.edge(i).direction()
    ring.points[i] - heading.unit().turned() * amount
  })

  Ring { points }
}

// Breaks an edge wherever another crosses it.
fn split(edge: Segment, others: [Segment]) -> List<Segment> {
  shares = [0.0] + others.filter_map(other => edge.crossing(other)).sorted() + [1.0]
  List.filled_by(shares.size - 1, i => Segment {
    from: edge.at(shares[i]),
    to: edge.at(shares[i + 1]),
  })
}

// Joins edges end to end.
fn chained(take edges: List<Segment>) -> List<Ring> {
  var rings = List<Ring>()
  while edges.pop() is some(first) {
    var points: List<Point> = [first.from], end = first.to
    while edges.find_where(edge => edge.from.distance_to(end) < 1e-10) is some(next) {
      points.push(end)
      end = edges.remove(next).to
    }

    rings.push(Ring { points })
  }

  rings
}

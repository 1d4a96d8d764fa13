// Looks for rubber that has gone where rubber can't, knowing nothing of how contact is worked out.
// Depths are in grains. Contact is a spring, so whatever is pressed sinks in a little.
import ../plane/point { Point, Segment }
import ../plane/rect { Rect }
import ../plane/ring { Ring, winding }
import ../rubber/body { Body }
import ../rubber/shape_helpers { bar, body_of, disc }

fn distance_to(edges: [Segment], point: Point) -> F64 {
  edges.map(edge => edge.distance_to(point)).min() else F64.infinity()
}

// How far the rim has sunk into rubber at the worst, whether its own piece's or another's. That's
// how deep the spot that it lies over was, as it was cast.
pub fn deepest_overlap(body: Body) -> F64 {
  rim = body.rim.map(edge => edge.segment(body.positions))
  cast_rim = body.rim.map(edge => edge.segment(body.mesh.nodes))
  var deepest = 0.0
  for side in rim {
    outside = side.at(0.01) - side.direction().turned() * 1e-7
    if winding(rim, outside) == 0 { continue }
    for spot in spots_under(body, outside) { deepest = max(deepest, distance_to(cast_rim, spot)) }
  }

  deepest / body.grain
}

// Where the rubber that's now at a point was cast.
fn spots_under(body: Body, point: Point) -> List<Point> {
  (cast, now) = (body.mesh.nodes, body.positions)
  body.mesh.triangles.filter_map(triangle => {
    (a, b, c) = (now[triangle.a] - point, now[triangle.b] - point, now[triangle.c] - point)
    (for_a, for_b, for_c) = (b.cross(c), c.cross(a), a.cross(b))
    if for_a * for_b <= 0.0 or for_a * for_c <= 0.0 { return none }
    weighted = cast[triangle.a] * for_a + cast[triangle.b] * for_b + cast[triangle.c] * for_c
    weighted / (for_a + for_b + for_c)
  })
}

// The nodes round a hole, and those that were cast inside it, as the bar of a Θ is.
pub type Hole { wall: List<Int>, inmates: Set<Int> }

pub fn holes_of(body: Body) -> List<Hole> {
  cast = body.mesh.nodes
  var next = Map.of(body.rim, edge => (edge.from, edge.to)), holes = List<Hole>()
  for edge in body.rim {
    var wall = List<Int>(), node = edge.from
    while next.swap_remove(node) is some(after) {
      wall.push(node)
      node = after
    }

    ring = Ring { points: wall.map(at => cast[at]) }
    if ring.area() >= 0.0 { continue }
    edges = ring.edges()
    inmates = List
      .filled_by(cast.size, at => at)
      .filter(at => winding(edges, cast[at]) != 0 and not wall.has(at))
    holes.push(Hole { wall, inmates: Set.of(inmates) })
  }

  holes
}

fn Hole.ring(self, places: [Point]) -> Ring { Ring { points: @wall.map(node => places[node]) } }

// Each way in which it's no longer a proper hole. It may be pressed shut. `outsiders` are the
// places of things that started outside it.
pub fn Hole.faults(self, body: Body, outsiders: [Point] = []) -> List<Text> {
  ring = @ring(body.positions)
  (wall, bounds) = (ring.edges(), Rect.around(ring.points))
  var faults = List<Text>()
  if folded_depth(wall) > 0.5 * body.grain { faults.push("a hole is folded over") }
  if outsiders.any(point => winding(wall, point) < 0) { faults.push("a finger is in a hole") }
  for node, point in body.positions {
    is_inside = bounds.nearest_to(point) == point and winding(wall, point) < 0
    if @inmates.has(node) {
      if not is_inside and distance_to(wall, point) > 1.5 * body.grain {
        return faults + ["rubber has left its hole"]
      }
    } else if is_inside and distance_to(wall, point) > 0.5 * body.grain {
      return faults + ["rubber is in a hole"]
    }
  }

  faults
}

// How far a hole's wall has gone through itself, in ems. There it runs clockwise round a gap.
fn folded_depth(wall: [Segment]) -> F64 {
  var deepest = 0.0
  for side in wall {
    inward = side.direction().turned()
    if winding(wall, side.at(0.5) + inward * 1e-7) <= 0 { continue }
    ray = Segment { from: side.at(0.5) + inward * 1e-7, to: side.at(0.5) + inward }
    across = wall.filter_map(other => ray.crossing(other)).min() else 0.0
    deepest = max(deepest, distance_to(wall, ray.at(across / 2.0)))
  }

  deepest
}

// A ring, a block in its hole and a block beside it, with each node put somewhere else.
fn faults_after(moved: fn(Point) -> Point, outsiders: [Point] = []) -> List<Text> {
  hole = Ring { points: disc(0.2).points.reversed() }
  cast = body_of([disc(0.3), hole, bar(-0.05, 0.05, 0.1, 0.1), bar(1.0, -0.15, 0.1, 0.1)])
  body = Body.posed(cast.mesh, cast.positions.map(moved), cast.grain)
  holes_of(body).flat_map(found => found.faults(body, outsiders))
}

test "each way to spoil a hole is noticed" {
  expect faults_after(point => point, [Point(0.5, 0.0)]) == []
  expect faults_after(point => point, [Point {}]) == ["a finger is in a hole"]
  expect faults_after(point => if point.x > 0.9 { point - Point(1.0, 0.0) } else { point })
    == ["rubber is in a hole"]
  expect faults_after(point => if point.length() < 0.19 { point + 2.0 } else { point })
    == ["rubber has left its hole"]
  expect faults_after(point => if point.x < -0.1 { Point(point.x, -point.y) } else { point })
    == ["a hole is folded over"]
}

test "an overlap is as deep as the one block has gone into the other" {
  cast = body_of([bar(0.0, 0.0, 0.4, 0.4), bar(0.5, 0.15, 0.2, 0.1)])
  places =
    cast.positions.map(point => if point.x > 0.45 { point - Point(0.15, 0.0) } else { point })
  expect deepest_overlap(cast) == 0.0
  expect deepest_overlap(Body.posed(cast.mesh, places, cast.grain)).is_near(2.0, 0.01)
}

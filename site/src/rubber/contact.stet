// What happens where the rim touches other rubber, a wall or a fingertip. Everything is oiled, so
// there's no friction to lock a stress in once its load has gone.
import ../plane/grid { Grid }
import ../plane/point { Point }
import ../plane/rect { Rect }
import ./body { Body, contact_stiffness, top_speed }
import ./mesh { Edge }

// Searching is slow, so each search finds all that could touch within this many steps.
pub const steps_per_search = 8

// These are in grains.
const reach = 2.0 * top_speed * F64(steps_per_search)
const half_of_longest_edge = 0.75
const thickest_hairline = 4.0

// A node still presses on an edge when it's this far past the end, so that none slips between two.
const overhang = 0.15

// A node of the rim, and the edge that it's about to touch.
data Pair { node: Int, edge: Edge }

pub type Contacts { piece_of: List<Int>, grid: Grid, pairs: List<Pair> = [] }

pub fn Contacts.new(body: Body) -> Contacts {
  var piece_of = List.filled(body.positions.size, 0)
  for piece, nodes in body.mesh.pieces() {
    for node in nodes { piece_of[node] = piece }
  }

  Contacts { piece_of, grid: Grid(4.0 * body.grain) }
}

pub fn Contacts.search(edit self, body: Body) {
  var headings = List.filled(body.positions.size, Point {})
  @grid.clear()
  for edge in body.rim {
    segment = edge.segment(body.positions)
    @grid.add(segment.at(0.5))
    headings[edge.from] += segment.to - segment.from
    headings[edge.to] += segment.to - segment.from
  }

  @pairs.clear()
  for own in body.rim {
    node = own.from
    edge = @nearest_edge(body, node, headings[node]) else continue
    if faces(body, edge, headings[node]) { @pairs.push(Pair { node, edge }) }
  }
}

// `heading` is the way that the rim runs at the node.
fn Contacts.nearest_edge(self, body: Body, node: Int, heading: Point) -> Edge? {
  point = body.positions[node]
  var nearest: Edge? = none, least = reach * body.grain
  @grid.visit_near(point, (reach + half_of_longest_edge) * body.grain, number => {
    edge = body.rim[number]
    is_own = @piece_of[edge.from] == @piece_of[node]
    if is_own and (not faces(body, edge, heading) or is_across_stroke(body, node, edge)) { return }
    distance = edge.segment(body.positions).distance_to(point)
    if distance < least {
      nearest = edge
      least = distance
    }
  })

  nearest
}

// Two stretches of rim that face each other run opposite ways.
fn faces(body: Body, edge: Edge, heading: Point) -> Bool {
  heading.dot(body.positions[edge.to] - body.positions[edge.from]) < 0.0
}

// One side of a thin stroke lies just behind the other, but hasn't sunk into it.
fn is_across_stroke(body: Body, node: Int, edge: Edge) -> Bool {
  (point, segment) = (body.mesh.nodes[node], edge.segment(body.mesh.nodes))
  segment.side_of(point) >= 0.0 and segment.distance_to(point) < thickest_hairline * body.grain
}

// Pushes each node out of any edge that it has sunk behind, and pushes the edge back just as hard.
pub fn Contacts.push_apart(self, edit body: Body) {
  for pair in @pairs {
    (point, segment) = (body.foreseen[pair.node], pair.edge.segment(body.foreseen))
    if segment.side_of(point) <= 0.0 { continue }
    share = segment.share_at(point)
    if not (-overhang <= share <= 1.0 + overhang) { continue }
    push = (segment.at(share) - point) * contact_stiffness
    body.forces[pair.node] += push
    body.forces[pair.edge.from] -= push * (1.0 - share)
    body.forces[pair.edge.to] -= push * share
  }
}

pub fn keep_inside(edit body: Body, walls: Rect) {
  for edge in body.rim {
    point = body.foreseen[edge.from]
    body.forces[edge.from] += (walls.nearest_to(point) - point) * contact_stiffness
  }
}

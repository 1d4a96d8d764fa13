// What happens where the rim touches other rubber or a wall. Everything is oiled, so there's no
// friction to lock a stress in once its load has gone.
import bytes { Bytes }
import ../plane/grid { Grid }
import ../plane/point { Point }
import ../plane/rect { Rect }
import ../plane/ring { winding_of }
import ./body { Body, contact_stiffness, top_speed }
import ./groups { Groups }
import ./mesh { Edge }
import ./piece { pieces_of }

// Searching is slow, so each search finds all that could touch within this many steps.
pub const steps_per_search = 8

// These are in grains.
const reach = 2.0 * top_speed * F64(steps_per_search)
const half_of_longest_edge = 0.75
const thickest_hairline = 4.0

// A node still presses on an edge when it's this far past the end, so that none slips between two.
const overhang = 0.15

// A node of the rim, and the edge that it's about to touch. One that has sunk in at a nook of the
// rim is beside neither of its edges, and is pushed toward the nook itself.
data Pair { node: Int, edge: Edge, is_in_nook: Bool = false }

fn Pair.is_behind(self, body: Body) -> Bool {
  @edge.segment(body.positions).side_of(body.positions[@node]) > 0.0
}

// How a node lies on the rim. `cast_heading` is the way that the rim ran there as it was cast.
data Link { piece: Int = 0, before: Int = 0, after: Int = 0, cast_heading: Point = Point {} }

// `rims` has each piece's own edges.
pub type Contacts { links: List<Link>, rims: List<List<Edge>>, grid: Grid, pairs: List<Pair> = [] }
pub Contacts is Bytes

pub fn Contacts.new(body: Body) -> Contacts {
  var links = headings_of(body, body.mesh.nodes).map(way => Link { cast_heading: way.unit() })
  pieces = pieces_of(body)
  for number, piece in pieces {
    for node in piece.nodes { links[node].piece = number }
  }

  for edge in body.rim {
    links[edge.to].before = edge.from
    links[edge.from].after = edge.to
  }

  Contacts { links, rims: pieces.map(piece => piece.rim), grid: Grid(4.0 * body.grain) }
}

// The way that the rim runs at each node.
fn headings_of(body: Body, places: [Point]) -> List<Point> {
  var headings = List.filled(places.size, Point {})
  for edge in body.rim {
    way = places[edge.to] - places[edge.from]
    headings[edge.from] += way
    headings[edge.to] += way
  }

  headings
}

// Nothing touches until the next search, which starts afresh.
pub fn Contacts.forget(edit self) { @pairs.clear() }

// The same, but only between some pieces. They're numbered in the order of `pieces_of`.
pub fn Contacts.forget_between(edit self, are_chosen: fn(Int, Int) -> Bool) {
  @pairs = @pairs.filter(pair => {
    not are_chosen(@links[pair.node].piece, @links[pair.edge.from].piece)
  })
}

// The pieces, in groups that press on each other.
pub fn Contacts.clusters(self, body: Body) -> List<List<Int>> {
  var groups = Groups(@rims.size)
  for pair in @pairs {
    if pair.is_behind(body) {
      groups.join(@links[pair.node].piece, @links[pair.edge.from].piece)
    }
  }

  groups.members()
}

pub fn Contacts.search(edit self, body: Body) {
  headings = headings_of(body, body.positions)
  @grid.clear()
  for edge in body.rim { @grid.add(edge.segment(body.positions).at(0.5)) }

  @pairs = @pairs.filter_map(pair => @still_sunk(body, pair))
  @pairs = @pairs.filter(pair => @is_pressing(body, pair, headings[pair.node]))
  var is_sunk = List.filled(body.positions.size, false)
  for pair in @pairs { is_sunk[pair.node] = true }
  for own in body.rim {
    node = own.from
    if is_sunk[node] { continue }
    edge = @nearest_edge(body, node, headings[node]) else continue
    pair = Pair { node, edge }
    if not pair.is_behind(body) or @is_pressing(body, pair, headings[node]) { @pairs.push(pair) }
  }
}

// Whether a node that's behind an edge really presses on it. Pushing any other node "out" would
// pull on the rubber, and could hold it out of shape for good. Two corners that have slid past each
// other no longer face. The far side of a neck does face the near one, but doesn't overlap it.
fn Contacts.is_pressing(self, body: Body, pair: Pair, heading: Point) -> Bool {
  faces(body, pair.edge, heading) and (@is_node_covered(body, pair) or @is_edge_covered(body, pair))
}

// In ems. It's just enough to step off the rim.
const hairsbreadth = 1e-9

fn Contacts.is_node_covered(self, body: Body, pair: Pair) -> Bool {
  (link, point) = (@links[pair.node], body.positions[pair.node])
  (before, after) = (body.positions[link.before], body.positions[link.after])
  inward = ((point - before).unit() + (after - point).unit()).unit().turned()
  @covers(body, @links[pair.edge.from].piece, point - inward * hairsbreadth)
}

// A serif whose tip has gone right through a hairline still lies over the spot where it went in.
// That's taken a little way from the edge's ends, where it's plain which side is out.
fn Contacts.is_edge_covered(self, body: Body, pair: Pair) -> Bool {
  segment = pair.edge.segment(body.positions)
  entry = segment.at(segment.share_at(body.positions[pair.node]).clamp(0.01, 0.99))
  @covers(body, @links[pair.node].piece, entry - segment.direction().turned() * hairsbreadth)
}

fn Contacts.covers(self, body: Body, piece: Int, point: Point) -> Bool {
  @rims[piece].sum(edge => winding_of(edge.segment(body.positions), point)) > 0
}

// A node that has sunk in stays with the stretch of rim that it went in by, until it's out again.
// The nearest edge wouldn't do, since halfway through a hairline that's the one on the far side.
fn Contacts.still_sunk(self, body: Body, pair: Pair) -> Pair? {
  (node, edge) = (pair.node, pair.edge)
  (point, segment) = (body.positions[node], edge.segment(body.positions))
  if segment.side_of(point) <= 0.0 { return none }
  share = segment.share_at(point)
  if 0.0 <= share <= 1.0 { return Pair { node, edge } }

  // It has slid past one end, and `onward` leads away from there.
  is_back = share < 0.0
  next = if is_back {
    Edge { from: @links[edge.from].before, to: edge.from }
  } else {
    Edge { from: edge.to, to: @links[edge.to].after }
  }

  onward = (if is_back { next.reversed() } else { next }).segment(body.positions)
  if onward.share_at(point) < 0.0 {
    if segment.side_of(onward.to) < 0.0 { Pair { node, edge, is_in_nook: true } } else { none }
  } else if next.segment(body.positions).side_of(point) > 0.0 {
    Pair { node, edge: next }
  } else {
    none
  }
}

// `heading` is the way that the rim runs at the node.
fn Contacts.nearest_edge(self, body: Body, node: Int, heading: Point) -> Edge? {
  point = body.positions[node]
  var nearest: Edge? = none, least = reach * body.grain
  @grid.visit_near(point, (reach + half_of_longest_edge) * body.grain, number => {
    edge = body.rim[number]
    is_own = @links[edge.from].piece == @links[node].piece
    if is_own and (not faces(body, edge, heading) or @is_across_stroke(body, node, edge)) { return }
    distance = edge.segment(body.positions).distance_to(point)
    if distance < least {
      nearest = edge
      least = distance
    }
  })

  nearest
}

// Two stretches of rim that face each other run opposite ways.
fn faces(body: Body, edge: Edge, heading: Point) -> Bool {
  heading.dot(body.positions[edge.to] - body.positions[edge.from]) < 0.0
}

// Two stretches of rim are on the same side of a stroke if the cosine between them is more than
// this.
const same_side_cosine = 0.5

// One side of a thin stroke lies just behind the other, but hasn't sunk into it. One side that's
// been creased does meet itself.
fn Contacts.is_across_stroke(self, body: Body, node: Int, edge: Edge) -> Bool {
  if node == edge.from or node == edge.to { return true }
  (point, segment) = (body.mesh.nodes[node], edge.segment(body.mesh.nodes))
  segment.side_of(point) >= 0.0
    and segment.distance_to(point) < thickest_hairline * body.grain
    and @links[node].cast_heading.dot(segment.direction()) <= same_side_cosine
}

// Pushes each node out of any edge that it has sunk behind, and pushes the edge back just as hard.
pub fn Contacts.push_apart(self, edit body: Body) {
  for pair in @pairs {
    (point, segment) = (body.foreseen[pair.node], pair.edge.segment(body.foreseen))
    if segment.side_of(point) <= 0.0 { continue }
    var share = segment.share_at(point)
    if pair.is_in_nook { share = share.clamp(0.0, 1.0) }
    if not (-overhang <= share <= 1.0 + overhang) { continue }
    push = (segment.at(share) - point) * contact_stiffness
    body.forces[pair.node] += push
    body.forces[pair.edge.from] -= push * (1.0 - share)
    body.forces[pair.edge.to] -= push * share
  }
}

pub fn keep_inside(edit body: Body, walls: Rect) {
  for edge in body.rim {
    point = body.foreseen[edge.from]
    body.forces[edge.from] += (walls.nearest_to(point) - point) * contact_stiffness
  }
}

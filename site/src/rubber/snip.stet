// Cuts a narrow slot out of the rubber, wherever it happens to be lying.
import ../plane/point { Point, Segment }
import ./body { Body }
import ./mesh { Edge, Mesh, Triangle }
import ./neck { sever_necks }

// In grains. The slot is a little wider than a triangle, so that hardly any reaches across it.
const half_width = 0.6

// Where the slot's side crosses an edge within this share of its end, that node is moved onto the
// side. Splitting the edge there would leave a sliver.
const snapping_share = 0.3

// A piece with fewer nodes than this is dust, and is swept away.
const smallest_piece = 6

// A node, with where it was cast, where it is now, and how far that is outside the slot.
data Mark { cast: Point, now: Point, clearance: F64 }
Mark is vector

// `splits` has the node that was added on each edge that the slot's side crosses, oldest first.
type Cutting { blade: Segment, grain: F64, marks: List<Mark> = [], splits: Map<Edge, Int> = Map() }

// The rubber after a snip. For each of its nodes, `sources` has the number that it had before, or
// that a neighbor had if it's new.
pub type Cut { pub readonly body: Body, sources: List<Int>, old_pieces: List<List<Int>> }

// The nodes that are left of the piece which a node was in before the snip.
pub fn Cut.remains_of_piece(self, old_node: Int) -> List<Int> {
  piece = @old_pieces.first_where(nodes => nodes.has(old_node)) else panic("it was in a piece")
  old_nodes = Set.of(piece)
  List.filled_by(@sources.size, node => node).filter(node => old_nodes.has(@sources[node]))
}

// Returns none if the blade misses. `spared` has all the nodes of any pieces that it's to leave.
pub fn snipped(body: Body, blade: Segment, spared: Set<Int> = Set()) -> Cut? {
  var cutting = Cutting { blade, grain: body.grain }
  for node, now in body.positions {
    cutting.marks.push(Mark {
      cast: body.mesh.nodes[node],
      now,
      clearance: if spared.has(node) { body.grain } else { cutting.clearance_at(now) },
    })
  }

  if cutting.marks.all(mark => mark.clearance >= 0.0) { return none }
  cutting.snap_nodes(body)
  var triangles = List<Triangle>()
  for triangle in body.mesh.triangles { triangles.append(cutting.remains_of(triangle)) }

  positions = cutting.marks.map(mark => mark.now)
  nodes = cutting.marks.map(mark => mark.cast)
  triangles.retain(triangle => {
    spared.has(triangle.a)
      or not (cutting.has_flattened(triangle, nodes) or spans(triangle, positions, blade))
  })

  var mesh = Mesh { nodes, triangles }
  sever_necks(edit mesh, body.rim, body.grain)
  (tidy, kept) = swept(mesh)
  sources =
    List.filled_by(body.positions.size, node => node) + cutting.splits.keys().map(edge => edge.from)

  Cut {
    body: Body.posed(tidy, kept.map(node => positions[node]), body.grain),
    sources: kept.map(node => sources[node]),
    old_pieces: body.mesh.pieces(),
  }
}

// Whether the cut has left a triangle with next to no area. One that was cast as thin as that, and
// is clear of the slot, is part of its letter.
fn Cutting.has_flattened(self, triangle: Triangle, nodes: [Point]) -> Bool {
  triangle.area(nodes) <= 0.001 * @grain * @grain
    and triangle.corners().any(node => @marks[node].clearance <= 0.0)
}

fn spans(triangle: Triangle, positions: [Point], blade: Segment) -> Bool {
  triangle.edges().any(edge => edge.segment(positions).crossing(blade) is not none)
}

// How far a point is outside the slot that a blade cuts.
pub fn clearance_from(blade: Segment, point: Point, grain: F64) -> F64 {
  blade.distance_to(point) - half_width * grain
}

fn Cutting.clearance_at(self, point: Point) -> F64 { clearance_from(@blade, point, @grain) }

// How far along an edge the slot's side crosses it.
fn Cutting.crossing(self, edge: Edge) -> F64? {
  (from, to) = (@marks[edge.from], @marks[edge.to])
  if from.clearance * to.clearance >= 0.0 { return none }
  var low = 0.0, high = 1.0
  while high - low > 1e-6 {
    middle = (low + high) / 2.0
    is_past = from.clearance * @clearance_at(from.now + (to.now - from.now) * middle) < 0.0
    if is_past { high = middle } else { low = middle }
  }

  low
}

fn Cutting.mark_at(self, edge: Edge, share: F64) -> Mark {
  between = @marks[edge.from] + (@marks[edge.to] - @marks[edge.from]) * share
  Mark { ..between, clearance: 0.0 }
}

// A node of the rim only ever slides along the rim, so that the letter keeps its outline.
fn Cutting.snap_nodes(edit self, body: Body) {
  nooks = nooks_of(body)
  for edge in body.rim {
    for outward in [edge, edge.reversed()] { @snap(outward, may_move: not nooks.has(outward.from)) }
  }

  rim_nodes = Set.of(body.rim.map(edge => edge.from))
  for triangle in body.mesh.triangles {
    for edge in triangle.edges() { @snap(edge, may_move: not rim_nodes.has(edge.from)) }
  }
}

// The nodes where the rim turns inward. Sliding one of those would add rubber.
fn nooks_of(body: Body) -> Set<Int> {
  arriving = Map.of(body.rim, edge => (edge.to, edge.segment(body.mesh.nodes).direction()))
  turning_in = body.rim.filter(edge => {
    arriving.get(edge.from) is some(way)
      and way.cross(edge.segment(body.mesh.nodes).direction()) < -0.001
  })

  Set.of(turning_in.map(edge => edge.from))
}

fn Cutting.snap(edit self, edge: Edge, may_move: Bool) {
  share = @crossing(edge) else return
  if share < snapping_share {
    @marks[edge.from] = @mark_at(edge, if may_move { share } else { 0.0 })
  }
}

// The part of a triangle that's outside the slot.
fn Cutting.remains_of(edit self, triangle: Triangle) -> List<Triangle> {
  if triangle.corners().all(node => @marks[node].clearance <= 0.0) { return [] }
  var corners = List<Int>()
  for edge in triangle.edges() {
    if @marks[edge.from].clearance >= 0.0 { corners.push(edge.from) }
    if @crossing(edge) is some(share) { corners.push(@split(edge, share)) }
  }

  List.filled_by(corners.size - 2, i => Triangle {
    a: corners[0],
    b: corners[i + 1],
    c: corners[i + 2],
  })
}

fn Cutting.split(edit self, edge: Edge, share: F64) -> Int {
  if @splits.get(edge.reversed()) is some(node) { return node }
  @splits[edge] = @marks.size
  @marks.push(@mark_at(edge, share))
  @marks.size - 1
}

// Drops the dust, and numbers the nodes that are left. Returns their former numbers too.
fn swept(mesh: Mesh) -> (Mesh, List<Int>) {
  kept = mesh.pieces().filter(piece => piece.size >= smallest_piece).flat_map(piece => piece)
  var numbers = Map<Int, Int>()
  for number, node in kept { numbers[node] = number }
  triangles = mesh.triangles.filter(triangle => numbers.has(triangle.a))
  tidy = Mesh {
    nodes: kept.map(node => mesh.nodes[node]),
    triangles: triangles.map(
      triangle => triangle.renumbered(node => numbers.get(node) else panic("a piece is kept whole"))
    ),
  }

  (tidy, kept)
}

// Takes a narrow slot out of the triangles, wherever they happen to be lying.
import ../plane/point { Point, Segment }
import ./body { Body }
import ./mesh { Edge, Mesh, Triangle }
import ./piece { Piece }

// In grains. The slot is a little wider than a triangle, so that hardly any reaches across it.
const half_width = 0.6

// Where the slot's side crosses an edge within this share of its end, that node is moved onto the
// side. Splitting the edge there would leave a sliver.
const snapping_share = 0.3

// How far a point is outside the slot along a line.
pub fn clearance_from(line: Segment, point: Point, grain: F64) -> F64 {
  line.distance_to(point) - half_width * grain
}

// Rubber with a slot in it. The nodes keep their numbers, and any new ones come after them. For
// each node, `sources` has its own number, or an old neighbor's if it's new.
pub data Slotted { mesh: Mesh, positions: List<Point>, sources: List<Int> }

// The first three lists have where each node was cast, where it is now, and how far that is outside
// the slot. `splits` has the node that was added on each edge that the slot's side crosses, oldest
// first.
type Slot {
  cast: List<Point>,
  now: List<Point>,
  clearances: List<F64>,
  line: Segment,
  grain: F64,
  splits: Map<Edge, Int> = Map(),
}

// Cuts just these pieces of the body. Returns none if the slot misses them all.
pub fn slotted(body: Body, line: Segment, pieces: [Piece]) -> Slotted? {
  clearances = body.positions.map(point => clearance_from(line, point, body.grain))
  if pieces.all(piece => piece.nodes.all(node => clearances[node] >= 0.0)) { return none }

  var is_given = List.filled(body.positions.size, false)
  for piece in pieces {
    for node in piece.nodes { is_given[node] = true }
  }

  var slot = Slot {
    cast: body.mesh.nodes,
    now: body.positions,
    clearances,
    line,
    grain: body.grain,
  }

  slot.snap_nodes(
    body.rim.filter(edge => is_given[edge.from]),
    body.mesh.triangles.filter(triangle => is_given[triangle.a]),
  )

  var triangles = List<Triangle>()
  for triangle in body.mesh.triangles {
    if is_given[triangle.a] {
      triangles.append(slot.remains_of(triangle))
    } else {
      triangles.push(triangle)
    }
  }

  sources = List.filled_by(is_given.size, node => node) + slot.splits.keys().map(edge => edge.from)
  Slotted { mesh: Mesh { nodes: slot.cast, triangles }, positions: slot.now, sources }
}

// How far along an edge the slot's side crosses it.
fn Slot.crossing(self, edge: Edge) -> F64? {
  start = @clearances[edge.from]
  if start * @clearances[edge.to] >= 0.0 { return none }
  var low = 0.0, high = 1.0
  while high - low > 1e-6 {
    middle = (low + high) / 2.0
    is_past = start * clearance_from(@line, edge.segment(@now).at(middle), @grain) < 0.0
    if is_past { high = middle } else { low = middle }
  }

  low
}

// A node of the rim only ever slides along the rim, so that the letter keeps its outline.
fn Slot.snap_nodes(edit self, rim: [Edge], triangles: [Triangle]) {
  nooks = nooks_of(rim, @cast)
  for edge in rim {
    for outward in [edge, edge.reversed()] { @snap(outward, may_move: not nooks.has(outward.from)) }
  }

  rim_nodes = Set.of(rim.map(edge => edge.from))
  for triangle in triangles {
    for edge in triangle.edges() { @snap(edge, may_move: not rim_nodes.has(edge.from)) }
  }
}

// The nodes where the rim turns inward. Sliding one of those would add rubber.
fn nooks_of(rim: [Edge], nodes: [Point]) -> Set<Int> {
  arriving = Map.of(rim, edge => (edge.to, edge.segment(nodes).direction()))
  turning_in = rim.filter(edge => {
    arriving.get(edge.from) is some(way) and way.cross(edge.segment(nodes).direction()) < -0.001
  })

  Set.of(turning_in.map(edge => edge.from))
}

fn Slot.snap(edit self, edge: Edge, may_move: Bool) {
  share = @crossing(edge) else return
  if share >= snapping_share { return }
  slide = if may_move { share } else { 0.0 }
  @cast[edge.from] = edge.segment(@cast).at(slide)
  @now[edge.from] = edge.segment(@now).at(slide)
  @clearances[edge.from] = 0.0
}

// The part of a triangle that's outside the slot.
fn Slot.remains_of(edit self, triangle: Triangle) -> List<Triangle> {
  if triangle.corners().all(node => @clearances[node] <= 0.0) { return [] }
  var corners = List<Int>()
  for edge in triangle.edges() {
    if @clearances[edge.from] >= 0.0 { corners.push(edge.from) }
    if @crossing(edge) is some(share) { corners.push(@split(edge, share)) }
  }

  var parts = List.filled_by(corners.size - 2, i => Triangle {
    a: corners[0],
    b: corners[i + 1],
    c: corners[i + 2],
  })

  parts.retain(part => not (@has_flattened(part) or @is_spanned_by(part)))
  parts
}

fn Slot.split(edit self, edge: Edge, share: F64) -> Int {
  if @splits.get(edge.reversed()) is some(node) { return node }
  @splits[edge] = @cast.size
  @cast.push(edge.segment(@cast).at(share))
  @now.push(edge.segment(@now).at(share))
  @clearances.push(0.0)
  @cast.size - 1
}

// Whether the cut has left a triangle with next to no area. One that was cast as thin as that, and
// is clear of the slot, is part of its letter.
fn Slot.has_flattened(self, triangle: Triangle) -> Bool {
  triangle.area(@cast) <= 0.001 * @grain * @grain
    and triangle.corners().any(node => @clearances[node] <= 0.0)
}

fn Slot.is_spanned_by(self, triangle: Triangle) -> Bool {
  triangle.edges().any(edge => edge.segment(@now).crossing(@line) is not none)
}

// Fills an outline with triangles. The outline's own edges become the rim, so corners stay sharp
// and holes stay open.
import ../plane/grid { Grid }
import ../plane/point { Point, Segment }
import ../plane/rect { Rect }
import ../plane/ring { Ring, winding }
import ./mesh { Edge, Mesh, Triangle }

// These are in grains. Inner nodes keep clear of the outline, so that no triangle is a sliver.
const clearance = 0.55
const farthest_corner = 2.5

// The first nodes are the outline's, and `outline[i]` is the edge that starts at node i.
type Mold { grain: F64, nodes: List<Point> = [], outline: List<Edge> = [], grid: Grid }

// `grain` is the usual length of a triangle's side.
pub fn cast(rings: [Ring], grain: F64) -> Mesh {
  var mold = Mold { grain, grid: Grid(2.0 * grain) }
  for ring in rings { mold.add_ring(ring) }
  for point in mold.lattice() { mold.add_node(point) }
  Mesh { triangles: mold.triangles(), nodes: mold.nodes }
}

fn Mold.add_ring(edit self, ring: Ring) {
  first = @nodes.size
  for i, point in ring.points {
    @add_node(point)
    @outline.push(Edge { from: first + i, to: first + (i + 1) % ring.points.size })
  }
}

// Four nodes on one circle could be joined in two ways. An invisible nudge breaks all such ties.
fn Mold.add_node(edit self, point: Point) {
  angle = F64(@nodes.size * @nodes.size)
  nudged = point + Point(angle.cos(), angle.sin()) * 1e-6
  @nodes.push(nudged)
  @grid.add(nudged)
}

// The points of a triangular lattice that lie well inside the outline.
fn Mold.lattice(self) -> List<Point> {
  bounds = Rect.around(@nodes)
  edges = @outline.map(edge => edge.segment(@nodes))
  row_height = @grain * 0.75.sqrt()
  var points = List<Point>()
  for row in 0..=(bounds.height() / row_height).to_int_clamped() {
    y = bounds.top + row_height * F64(row)
    level_edges = edges.filter(edge => (edge.from.y <= y) != (edge.to.y <= y))
    for column in 0..=(bounds.width() / @grain).to_int_clamped() {
      point = Point(bounds.left + @grain * (F64(column) + F64(row % 2) / 2.0), y)
      if winding(level_edges, point) > 0 and @is_clear(point) { points.push(point) }
    }
  }

  points
}

fn Mold.is_clear(self, point: Point) -> Bool {
  @outline_near(point).all(edge => edge.distance_to(point) > clearance * @grain)
}

fn Mold.outline_near(self, point: Point) -> List<Segment> {
  var edges = List<Segment>()
  @grid.visit_near(point, farthest_corner * @grain, node => {
    if node < @outline.size { edges.push(@outline[node].segment(@nodes)) }
  })

  edges
}

// Works inward from the outline, putting a triangle on each edge that still lacks one.
fn Mold.triangles(self) -> List<Triangle> {
  var waiting = copy @outline, open = Set.of(@outline), triangles = List<Triangle>()
  while waiting.pop() is some(base) {
    if not open.has(base) { continue }
    if triangles.size > 2 * @nodes.size { panic("the outline isn't closed") }
    triangle = Triangle { a: base.from, b: base.to, c: @apex(base.segment(@nodes)) }
    triangles.push(triangle)
    for edge in triangle.edges() {
      if open.swap_remove(edge) { continue }
      open.add(edge.reversed())
      waiting.push(edge.reversed())
    }
  }

  triangles
}

// The node from which an edge looks widest, which makes a Delaunay triangle with it.
fn Mold.apex(self, base: Segment) -> Int {
  walls = @outline_near(base.at(0.5))
  var best: Int? = none, least_cotangent = F64.infinity()
  @grid.visit_near(base.at(0.5), farthest_corner * @grain, node => {
    point = @nodes[node]
    if base.side_of(point) <= 0.0 { return }
    cotangent = (base.from - point).dot(base.to - point) / base.side_of(point)
    if cotangent < least_cotangent and can_see(point, base, walls) {
      best = node
      least_cotangent = cotangent
    }
  })

  best else panic("an edge has no rubber beside it")
}

fn can_see(point: Point, base: Segment, walls: [Segment]) -> Bool {
  [base.from, base.to].all(end => {
    walls.all(wall => wall.crossing(Segment { from: point, to: end }) is none)
  })
}

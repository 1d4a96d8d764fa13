// A cut that comes close to an edge can leave two parts joined by a single node, or by a hair. That
// would be a hinge, with no stiffness to bring them back into line, so it's cut through.
import ../plane/point { Point }
import ./mesh { Edge, Mesh, Triangle }

// In grains.
const thinnest_neck = 0.3

// `old_rim` is the rim before the cut. A serif that the cut didn't reach keeps its tip.
pub fn sever_necks(edit mesh: Mesh, old_rim: [Edge], grain: F64) {
  uncut = Set.of(old_rim)

  // Taking out one triangle can leave the next one hanging by a corner.
  loop {
    rim = mesh.rim()
    weak = Set.of(hinges_of(mesh, rim) + hairs_of(mesh, rim, uncut, thinnest_neck * grain))
    if weak.is_empty() { return }
    mesh.triangles.retain(triangle => not weak.has(triangle))
  }
}

// Wherever the rim passes through a node twice, this has the smallest triangle that leaves it.
fn hinges_of(mesh: Mesh, rim: [Edge]) -> List<Triangle> {
  var leaving = Map<Int, List<Edge>>()
  for edge in rim { leaving.get_or_insert(edge.from, []).push(edge) }
  leaving.values().filter(edges => edges.size > 1).filter_map(edges => {
    mesh.triangles
      .filter(triangle => triangle.edges().any(edge => edges.has(edge)))
      .min_by(triangle => triangle.area(mesh.nodes))
  })
}

// The triangles beside a cut that reach from rim to rim, where the rubber is too thin.
fn hairs_of(mesh: Mesh, rim: [Edge], uncut: Set<Edge>, least_width: F64) -> List<Triangle> {
  on_rim = Set.of(rim.map(edge => edge.from))
  on_cut = Set.of(rim.filter(edge => not uncut.has(edge)).flat_map(edge => [edge.from, edge.to]))
  mesh.triangles.filter(triangle => {
    triangle.corners().all(node => on_rim.has(node))
      and triangle.corners().any(node => on_cut.has(node))
      and width_at(triangle, mesh.nodes, rim) < least_width
  })
}

// The shortest way across the rubber, in a triangle whose corners are all on the rim.
fn width_at(triangle: Triangle, nodes: [Point], rim: [Edge]) -> F64 {
  var least = F64.infinity()
  for i, edge in triangle.edges() {
    (side, opposite) = (edge.segment(nodes), nodes[triangle.corners()[(i + 2) % 3]])
    least = min(least, if rim.has(edge) { side.distance_to(opposite) } else { side.length() })
  }

  least
}

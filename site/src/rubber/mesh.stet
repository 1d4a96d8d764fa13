// The shape of unloaded rubber, as a sheet of small triangles.
import ../plane/point { Point, Segment }
import ./groups { Groups }

// Three nodes, in clockwise order.
pub data Triangle { a: Int, b: Int, c: Int }

// A side of a triangle, which lies to the right of it.
pub data Edge { from: Int, to: Int }

pub fn Triangle.corners(self) -> [Int; 3] { [@a, @b, @c] }

pub fn Triangle.edges(self) -> [Edge; 3] {
  [Edge { from: @a, to: @b }, Edge { from: @b, to: @c }, Edge { from: @c, to: @a }]
}

pub fn Triangle.area(self, nodes: [Point]) -> F64 {
  (nodes[@b] - nodes[@a]).cross(nodes[@c] - nodes[@a]) / 2.0
}

pub fn Triangle.middle(self, nodes: [Point]) -> Point { (nodes[@a] + nodes[@b] + nodes[@c]) / 3.0 }

pub fn Triangle.renumbered(self, number_of: fn(Int) -> Int) -> Triangle {
  Triangle { a: number_of(@a), b: number_of(@b), c: number_of(@c) }
}

// Whether this is another triangle, once `count` nodes have been put in front of that one's.
pub spec fn Triangle.is_after(self, other: Triangle, count: Int) -> Bool {
  @a == count + other.a and @b == count + other.b and @c == count + other.c
}

pub fn Edge.reversed(self) -> Edge { Edge { from: @to, to: @from } }

pub fn Edge.segment(self, nodes: [Point]) -> Segment {
  Segment { from: nodes[@from], to: nodes[@to] }
}

pub data Mesh { nodes: List<Point> = [], triangles: List<Triangle> = [] }

// The edges that have rubber on one side only.
pub fn Mesh.rim(self) -> List<Edge> {
  var unpaired = Set<Edge>()
  for triangle in @triangles {
    for edge in triangle.edges() {
      if not unpaired.swap_remove(edge.reversed()) { unpaired.add(edge) }
    }
  }

  unpaired.keys()
}

// The nodes of each separate piece of rubber.
pub fn Mesh.pieces(self) -> List<List<Int>> {
  var groups = Groups(@nodes.size)
  for triangle in @triangles {
    for node in [triangle.b, triangle.c] { groups.join(triangle.a, node) }
  }

  groups.members()
}

// Adds a copy of another mesh, moved by `shift`.
pub fn Mesh.add(edit self, other: Mesh, shift: Point) {
  first = @nodes.size
  @nodes.append(other.nodes.map(node => node + shift))
  @triangles.append(other.triangles.map(triangle => triangle.renumbered(node => first + node)))
}

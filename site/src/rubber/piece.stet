// One separate piece of rubber, such as a letter or its dot.
import ../plane/point { Point }
import ../plane/rect { Rect }
import ./body { Body }
import ./mesh { Edge }

// `bounds` are in the rubber as it was cast.
pub data Piece { nodes: List<Int>, rim: List<Edge>, bounds: Rect }

pub fn pieces_of(body: Body) -> List<Piece> {
  leaving = Map.of(body.rim, edge => (edge.from, edge))
  body.mesh.pieces().map(nodes => Piece {
    nodes,
    rim: nodes.filter_map(node => leaving.get(node)),
    bounds: Rect.around(nodes.map(node => body.mesh.nodes[node])),
  })
}

pub fn Piece.size(self) -> F64 { max(@bounds.width(), @bounds.height()) }

// Where the nodes of its rim were cast.
pub fn Piece.outline(self, body: Body) -> List<Point> {
  @rim.map(edge => body.mesh.nodes[edge.from])
}

// With no load on it, in square ems.
pub fn Piece.area(self, body: Body) -> F64 {
  @rim.sum(edge => body.mesh.nodes[edge.from].cross(body.mesh.nodes[edge.to])) / 2.0
}

// The middle of its rim, when the nodes are at these places.
pub fn Piece.middle(self, places: [Point]) -> Point {
  var sum = Point {}
  for edge in @rim { sum += places[edge.from] }
  sum / F64(@rim.size)
}

// Whether any of the rim is left after going once round it.
pub fn Piece.has_hole(self) -> Bool {
  var next = Map.of(@rim, edge => (edge.from, edge.to)), node = @rim[0].from
  while next.swap_remove(node) is some(after) { node = after }
  next.size > 0
}

// Whether it's too small to be a letter, as a dot, an accent or a comma is.
pub fn Piece.is_mark(self) -> Bool { @size() < 0.45 }

// The nodes that are deep enough in the piece to hold it by. `least_depth` is a share of the
// deepest.
pub fn Piece.core(self, body: Body, least_depth: F64) -> List<Point> {
  rim = @rim.map(edge => edge.segment(body.mesh.nodes))
  soundings = @nodes.map(node => {
    point = body.mesh.nodes[node]
    (point, rim.map(edge => edge.distance_to(point)).min() else 0.0)
  })

  deepest = soundings.map(((_, depth)) => depth).max() else 0.0
  soundings.filter(((_, depth)) => depth >= least_depth * deepest).map(((point, _)) => point)
}

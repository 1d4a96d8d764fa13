// One snip of the scissors, and what it leaves.
import ./blade { Blade }
import ./body { Body }
import ./mesh { Mesh }
import ./neck { sever_necks }
import ./piece { pieces_of }
import ./slot { slotted }

// A piece with fewer nodes than this is dust, and is swept away.
const smallest_piece = 6

// The rubber after a snip. For each of its nodes, `sources` has the number that it had before, or
// that a neighbor had if it's new.
pub type Cut { pub readonly body: Body, sources: List<Int>, old_pieces: List<List<Int>> }

// The nodes that are left of the piece which a node was in before the snip.
pub fn Cut.remains_of_piece(self, old_node: Int) -> List<Int> {
  piece = @old_pieces.first_where(nodes => nodes.has(old_node)) else panic("it was in a piece")
  old_nodes = Set.of(piece)
  List.filled_by(@sources.size, node => node).filter(node => old_nodes.has(@sources[node]))
}

// Returns none if the blade misses.
pub fn snipped(body: Body, blade: Blade) -> Cut? {
  pieces = pieces_of(body)
  var rubber = try slotted(body, blade.line, pieces.filter(piece => blade.may_cut(piece)))
  sever_necks(edit rubber.mesh, body.rim, body.grain)
  (tidy, kept) = swept(rubber.mesh)
  Cut {
    body: Body.posed(tidy, kept.map(node => rubber.positions[node]), body.grain),
    sources: kept.map(node => rubber.sources[node]),
    old_pieces: pieces.map(piece => piece.nodes),
  }
}

// Drops the dust, and numbers the nodes that are left. Returns their former numbers too.
fn swept(mesh: Mesh) -> (Mesh, List<Int>) {
  kept = mesh.pieces().filter(piece => piece.size >= smallest_piece).flat_map(piece => piece)
  var numbers = Map<Int, Int>()
  for number, node in kept { numbers[node] = number }
  triangles = mesh.triangles.filter(triangle => numbers.has(triangle.a))
  tidy = Mesh {
    nodes: kept.map(node => mesh.nodes[node]),
    triangles: triangles.map(
      triangle => triangle.renumbered(node => numbers.get(node) else panic("a piece is kept whole"))
    ),
  }

  (tidy, kept)
}

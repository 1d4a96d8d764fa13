// One snip of the scissors, and what it leaves.
import ./blade { Blade }
import ./body { Body }
import ./mesh { Mesh }
import ./neck { sever_necks }
import ./piece { Piece, pieces_of }
import ./slot { slotted }

// A piece with fewer nodes than this is dust, and is swept away.
const smallest_piece = 6

// What became of a piece. It's whole if just one is left, with the same outline.
data Fate { remains: List<Piece> = [], is_whole: Bool = false }

// The rubber after a snip. Its nodes have new numbers, so whatever held a piece asks here for it.
// There's a fate for each old piece, and `owners` says which of those each old node was in.
pub type Cut { pub readonly body: Body, fates: List<Fate>, owners: List<Int> }

// The pieces that are left of the one which a node was in before the snip.
pub fn Cut.remains_of(self, old_node: Int) -> read List<Piece> { @fates[@owners[old_node]].remains }

// The same piece after the snip, unless it was cut.
pub fn Cut.left_whole(self, old_piece: Piece) -> Piece? {
  fate = @fates[@owners[old_piece.nodes[0]]]
  if fate.is_whole { fate.remains[0] } else { none }
}

// Returns none if the blade misses.
pub fn snipped(body: Body, blade: Blade) -> Cut? {
  pieces = pieces_of(body)
  var rubber = try slotted(body, blade.line, pieces.filter(piece => blade.may_cut(piece)))
  sever_necks(edit rubber.mesh, body.rim, body.grain)
  (tidy, kept) = swept(rubber.mesh)
  after = Body.posed(tidy, kept.map(node => rubber.positions[node]), body.grain)
  Cut.between(body, pieces, after, kept.map(node => rubber.sources[node]))
}

// For each node that there is afterward, `sources` has an old one in the piece that it came from.
fn Cut.between(before: Body, pieces: [Piece], take after: Body, sources: [Int]) -> Cut {
  var owners = List.filled(before.positions.size, 0), fates = List.filled(pieces.size, Fate {})
  for number, piece in pieces {
    for node in piece.nodes { owners[node] = number }
  }

  for part in take pieces_of(after) { fates[owners[sources[part.nodes[0]]]].remains.push(part) }
  for number, edit fate in fates {
    fate.is_whole = fate.remains is [only] and only.outline(after) == pieces[number].outline(before)
  }

  Cut { body: after, fates, owners }
}

// Drops the dust, and numbers the nodes that are left. Returns their former numbers too.
fn swept(mesh: Mesh) -> (Mesh, List<Int>) {
  kept = mesh.pieces().filter(piece => piece.size >= smallest_piece).flat_map(piece => piece)
  var numbers = Map<Int, Int>()
  for number, node in kept { numbers[node] = number }
  triangles = mesh.triangles.filter(triangle => numbers.has(triangle.a))
  tidy = Mesh {
    nodes: kept.map(node => mesh.nodes[node]),
    triangles: triangles.map(
      triangle => triangle.renumbered(node => numbers.get(node) else panic("a piece is kept whole"))
    ),
  }

  (tidy, kept)
}

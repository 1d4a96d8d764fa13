// Tells the crumbs that snipping leaves from the letters, dots and accents. Only the cast shapes
// count, so no load or fall can change the answer.
import unicode
import ../lettering/typeface { capital_height }
import ../lettering/typeset { cast_word }
import ../lettering/word { Word }
import ../plane/ring { winding }
import ../rubber/body { Body }
import ../rubber/piece { Piece, pieces_of }
import ./frozen { Table }

// In square ems.
const crumb_limit = (capital_height / 3.0) * (capital_height / 3.0)

// Far less than any rubber's thickness, or any gap between pieces. It's in ems.
const skin = 1e-4

pub fn crumbs_on(table: Table) -> List<Piece> {
  // Only a small piece is ever left out. A third of a capital's height is 0.243003 ems.
  claim every crumb in result {
    pieces_of(table.bench.body).any(piece => identical(piece, crumb))
      and crumb.area(table.bench.body) < 0.05906
  }

  body = table.bench.body
  small = pieces_of(body).filter(piece => piece.area(body) < crumb_limit)
  if small.is_empty() { return [] }
  uncut = uncut_body(table)
  wholes = pieces_of(uncut)
  small.filter(piece => not wholes.any(whole => is_most_of(piece, body, whole, uncut)))
}

pub fn crumb_nodes(table: Table) -> Set<Int> {
  Set.of(crumbs_on(table).flat_map(crumb => crumb.nodes))
}

// A table doesn't record what its pieces were cut from, so its word is cast again. As on the page,
// each accent is first joined to its letter.
fn uncut_body(table: Table) -> Body {
  word = Word.read(unicode.nfc(table.text)) catch _ { panic("refused text has no rubber") }
  casting = cast_word(word, table.face)
  Body(casting.mesh, casting.grain)
}

// A piece that's most of what was cast isn't stray, however small it is. So an i keeps its dot,
// even with a notch in it.
fn is_most_of(piece: Piece, body: Body, whole: Piece, uncut: Body) -> Bool {
  if 2.0 * piece.area(body) <= whole.area(uncut) { return false }
  outline = whole.rim.map(edge => edge.segment(uncut.mesh.nodes))
  piece.rim.any(edge => {
    side = edge.segment(body.mesh.nodes)
    winding(outline, side.at(0.5) + side.direction().turned() * skin) > 0
  })
}

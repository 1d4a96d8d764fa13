// Sets up a table, and finds its pieces.
import unicode
import ../lettering/typeface { Typeface }
import ../lettering/word { Word }
import ../plane/rect { Rect }
import ./bench { Bench }
import ./frozen { Table }
import ./rig { Rig }

pub fn table_of(text: Str, face: Typeface = :sans, rig: Rig = :vise) -> Table {
  Table { text, face, bench: Bench(Word.read(unicode.nfc(text)), face, rig) }
}

// Where each piece is now.
pub fn boxes_of(table: Table) -> List<Rect> {
  body = table.bench.body
  body.mesh.pieces().map(nodes => Rect.around(nodes.map(node => body.positions[node])))
}

import ../lettering/word { Word }
import ../plane/point { Point }
import ./clock_helpers { hold }
import ./rig { Rig }
import ./snip_helpers { snip }

// A loaded word that's been notched and flicked, and is being dragged against its neighbor.
fn worked(rig: Rig) -> FrozenTable {
  var bench = Bench(Word.read("Io"), :sans, rig)
  hold(edit bench, 70, 210ms)
  snip(edit bench, Point(0.186, -0.2), Point(0.186, -0.2))
  bench.press(2, :pinch, Point(0.186, -0.6))
  bench.move(2, Point(0.6, -0.4))
  bench.flick()
  hold(edit bench, 70, 210ms)
  FrozenTable { table: Table { text: "Io", face: :sans, bench }, filters: Filters { back: 20 } }
}

test "a table that's read back is the same, and goes on to move in the same way" {
  var frozen = worked(each(Rig.all))
  var read = FrozenTable.unpacked(frozen.packed()) else panic("it can't be read")
  expect read == frozen
  hold(edit frozen.table.bench, 70, 420ms)
  hold(edit read.table.bench, 70, 420ms)
  expect read == frozen
}

test "a file that's cut short, or has a byte changed, isn't read" (seed: u32, change: u8) {
  bench = Bench(Word.read("."), :sans, :vise)
  frozen = FrozenTable { table: Table { text: ".", face: :sans, bench }, filters: Filters {} }
  var file = frozen.packed()
  at = Int(seed) % file.size
  expect FrozenTable.unpacked(file[..at]) is none
  file[at] ^= change
  expect (FrozenTable.unpacked(file) is none) == (change != 0)
}

// Four zeros are the checksum of nothing.
expect FrozenTable.unpacked([0, 0, 0, 0]) is none

// What's kept with a frozen picture, and how that's written as a file.
import bytes { Bytes }
import crc { crc32 }
import ../lettering/typeface { Typeface }
import ../light/filters { Filters }
import ./bench { Bench }

// The text is as it was typed, so it may be one that was refused.
pub data Table { text: Text, face: Typeface, bench: Bench }

pub data FrozenTable { table: Table, filters: Filters }
FrozenTable is Bytes

const checksum_size = 4

// Damaged bytes could still be read as rubber, with its nodes in the wrong places. So they follow
// a checksum.
pub fn FrozenTable.packed(self) -> List<u8> {
  contents = bytes.encode(self)
  var file = List<u8>()
  file.put_be32(crc32(0, contents))
  file.append(contents)
  file
}

pub fn FrozenTable.unpacked(file: [u8]) -> FrozenTable? {
  checksum = try file.be32(0)
  contents = file[checksum_size..]
  if crc32(0, contents) != checksum { return none }
  bytes.try_decode<FrozenTable>(contents)
}

pub proof fn reads_back(frozen: FrozenTable) {
  claim FrozenTable.unpacked(frozen.packed()) is some(read) and identical(read, frozen)
}

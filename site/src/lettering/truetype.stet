// Reads the outlines in a TrueType font. It runs only at build time, on the fonts in this project,
// so it panics at one that it can't read.

// A point that a contour passes through, or else one that bends it. Here y points up.
pub data Knot { x: i16, y: i16, is_on_curve: Bool }

pub type Font { bytes: [u8] }

pub fn Font.new(bytes: [u8]) -> Font { Font { bytes } }

pub fn Font.units_per_em(self) -> Int { @word(@table("head") + 18) }

// The closed curves that draw a character, or none if the font hasn't got it.
pub fn Font.contours_of(self, character: Char) -> List<List<Knot>>? {
  @contours(try @glyph_number(Int(character)))
}

fn Font.word(self, at: Int) -> Int { @bytes.be16(at) else panic("the font is cut short") }
fn Font.long(self, at: Int) -> Int { @bytes.be32(at) else panic("the font is cut short") }

// Where a table starts.
fn Font.table(self, tag: Str) -> Int {
  for entry in 12..12 + 16 * @word(4) by 16 {
    if @bytes[entry..].starts_with(tag) { return @long(entry + 8) }
  }

  panic("the font lacks a table")
}

// Where the map from Unicode's basic plane to glyphs starts, which is the one in format 4.
fn Font.character_map(self) -> Int {
  maps = @table("cmap")
  for index in 0..@word(maps + 2) {
    start = maps + @long(maps + 8 + 8 * index)
    if @word(start) == 4 { return start }
  }

  panic("the font has no map of Unicode")
}

// The map has a column each for the ranges' last codes, first codes, shifts and lookup offsets.
fn Font.glyph_number(self, code: Int) -> Int? {
  map = @character_map()
  column = @word(map + 6)
  for last_at in map + 14..map + 14 + column by 2 {
    first = @word(last_at + 2 + column)
    if not (first <= code <= @word(last_at)) { continue }
    offset_at = last_at + 2 + 3 * column
    offset = @word(offset_at)
    unshifted = if offset == 0 { code } else { @word(offset_at + offset + 2 * (code - first)) }
    if unshifted == 0 { return none }
    return (unshifted + @word(last_at + 2 + 2 * column)) % 0x10000
  }

  none
}

fn Font.glyph_start(self, number: Int) -> Int {
  index = @table("loca")
  is_long = @word(@table("head") + 50) == 1
  @table("glyf") + if is_long { @long(index + 4 * number) } else { 2 * @word(index + 2 * number) }
}

fn Font.contours(self, number: Int) -> List<List<Knot>> {
  var reader = Reader { bytes: @bytes[@glyph_start(number)..@glyph_start(number + 1)] }
  if reader.bytes.is_empty() { return [] }
  count = reader.signed_word()
  reader.at += 8  // This skips the bounding box.
  if count < 0 { @combined_contours(edit reader) } else { simple_contours(edit reader, count) }
}

const has_word_offsets = 0x01
const has_more_parts = 0x20
const is_scaled = 0xC8

// A glyph such as é is made of others, each moved into place.
fn Font.combined_contours(self, edit reader: Reader) -> List<List<Knot>> {
  var contours = List<List<Knot>>()
  loop {
    flags = reader.word()
    if flags & is_scaled != 0 { panic("a glyph has a scaled part") }
    part = @contours(reader.word())
    (across, up) = if flags & has_word_offsets != 0 {
      (reader.signed_word(), reader.signed_word())
    } else {
      (reader.signed_byte(), reader.signed_byte())
    }

    for contour in part {
      contours.push(contour.map(knot => Knot { ..knot, x: knot.x + across, y: knot.y + up }))
    }

    if flags & has_more_parts == 0 { return contours }
  }
}

const on_curve = 0x01
const x_is_byte = 0x02
const y_is_byte = 0x04
const repeats = 0x08
const x_is_same_or_more = 0x10
const y_is_same_or_more = 0x20

fn simple_contours(edit reader: Reader, count: Int) -> List<List<Knot>> {
  var starts: List<Int> = [0]
  for _ in 0..count { starts.push(reader.word() + 1) }
  hints_size = reader.word()
  reader.at += hints_size

  flags = reader.flags(starts[count])
  xs = reader.coordinates(flags, x_is_byte, x_is_same_or_more)
  ys = reader.coordinates(flags, y_is_byte, y_is_same_or_more)
  knots = List.filled_by(flags.size, i => {
    Knot { x: xs[i], y: ys[i], is_on_curve: flags[i] & on_curve != 0 }
  })

  List.filled_by(count, i => knots[starts[i]..starts[i + 1]].list())
}

type Reader { bytes: [u8], at: Int = 0 }

fn Reader.byte(edit self) -> Int {
  @at += 1
  @bytes[@at - 1]
}

fn Reader.word(edit self) -> Int { 256 * @byte() + @byte() }
fn Reader.signed_byte(edit self) -> i16 { i8.wrap(@byte()) }
fn Reader.signed_word(edit self) -> i16 { i16.wrap(@word()) }

fn Reader.flags(edit self, count: Int) -> List<Int> {
  var flags = List<Int>()
  while flags.size < count {
    flag = @byte()
    flags.grow_by(if flag & repeats != 0 { 1 + @byte() } else { 1 }, flag)
  }

  flags
}

// Each coordinate is stored as a step from the one before.
fn Reader.coordinates(edit self, flags: [Int], is_byte: Int, is_same_or_more: Int) -> List<i16> {
  var coordinates = List<i16>(), latest = 0
  for flag in flags {
    latest += match (flag & is_byte != 0, flag & is_same_or_more != 0) {
      (true, true) => @byte()
      (true, false) => -@byte()
      (false, true) => 0
      (false, false) => Int(@signed_word())
    }

    coordinates.push(i16(latest))
  }

  coordinates
}

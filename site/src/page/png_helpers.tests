// Reads the PNGs that a browser makes of a canvas, and panics at any other kind.
import ../light/polariscope { Color }

pub data Image { width: Int, height: Int, colors: List<Color> }

pub fn Image.at(self, x: Int, y: Int) -> Color { @colors[y * @width + x] }

pub fn difference(one: Color, other: Color) -> Int {
  parts = [(one.red, other.red), (one.green, other.green), (one.blue, other.blue)]
  parts.map(((a, b)) => (Int(a) - Int(b)).abs()).max() else 0
}

pub fn read_png(file: [u8]) -> Image {
  if not file[1..].starts_with("PNG") { panic("that isn't a PNG") }
  (width, height) = (number_at(file, 16), number_at(file, 20))
  channels = match (file[24], file[25], file[28]) {
    (8, 2, 0) => 3
    (8, 6, 0) => 4
    else => panic("that isn't plain 8-bit color")
  }

  var packed = List<u8>(), at = 8
  while at < file.size {
    size = number_at(file, at)
    if file[at + 4..].starts_with("IDAT") { packed.extend(file[at + 8..at + 8 + size]) }
    at += size + 12
  }

  // The first two bytes are zlib's header.
  bytes = unfiltered(inflated(packed[2..]), width * channels, channels)
  colors = List.filled_by(width * height, i => {
    pixel = bytes[i * channels..]
    if channels == 4 and pixel[3] != 255 { panic("a pixel isn't opaque") }
    Color { red: pixel[0], green: pixel[1], blue: pixel[2] }
  })

  Image { width, height, colors }
}

fn number_at(file: [u8], at: Int) -> Int { file.be32(at) else panic("the PNG is cut short") }

// Each row starts with how its bytes were guessed from their neighbors, and then has the errors.
fn unfiltered(rows: [u8], row_size: Int, channels: Int) -> List<u8> {
  var bytes = List<u8>()
  for row in rows.chunks(row_size + 1) {
    for i, error in row[1..] {
      (at, has_left) = (bytes.size, i >= channels)
      left = if has_left { Int(bytes[at - channels]) } else { 0 }
      up = if at >= row_size { Int(bytes[at - row_size]) } else { 0 }
      corner = if has_left and at >= row_size { Int(bytes[at - row_size - channels]) } else { 0 }
      guess = match row[0] {
        0 => 0
        1 => left
        2 => up
        3 => (left + up) / 2
        else => [left, up, corner].min_by(near => (left + up - corner - near).abs()) else 0
      }

      bytes.push(u8.wrap(guess + error))
    }
  }

  bytes
}

// The rest is DEFLATE, from RFC 1951.
type Bits { bytes: [u8], at: Int = 0 }

fn Bits.next(edit self, count: Int) -> Int {
  var number = 0
  for place in 0..count {
    number |= ((Int(@bytes[@at / 8]) >> (@at % 8)) & 1) << place
    @at += 1
  }

  number
}

// The symbols that have a code of each length, in order.
type Code { by_length: List<List<Int>> }

fn Code.new(lengths: [Int]) -> Code {
  var by_length = List.filled(16, List<Int>())
  for symbol, length in lengths { by_length[length].push(symbol) }
  Code { by_length }
}

fn Bits.symbol(edit self, code: Code) -> Int {
  var rank = 0
  for symbols in code.by_length[1..] {
    rank = 2 * rank + @next(1)
    if rank < symbols.size { return symbols[rank] }
    rank -= symbols.size
  }

  panic("there's no such code")
}

fn fixed_codes() -> (Code, Code) {
  lengths = List.filled(144, 8) + List.filled(112, 9) + List.filled(24, 7) + List.filled(8, 8)
  (Code(lengths), Code(List.filled(30, 5)))
}

const length_order = [16, 17, 18, 0, 8, 7, 9, 6, 10, 5, 11, 4, 12, 3, 13, 2, 14, 1, 15]

fn Bits.own_codes(edit self) -> (Code, Code) {
  literal_count = 257 + @next(5)
  distance_count = 1 + @next(5)
  var code_lengths = List.filled(19, 0), lengths = List<Int>()
  for i in 0..4 + @next(4) { code_lengths[length_order[i]] = @next(3) }
  code = Code(code_lengths)
  while lengths.size < literal_count + distance_count {
    symbol = @symbol(code)
    match symbol {
      16 => lengths.grow_by(3 + @next(2), lengths[lengths.size - 1])
      17 => lengths.grow_by(3 + @next(3), 0)
      18 => lengths.grow_by(11 + @next(7), 0)
      else => lengths.push(symbol)
    }
  }

  (Code(lengths[..literal_count]), Code(lengths[literal_count..]))
}

// Symbols come in groups, and each group after the second takes one more bit than the one before.
fn Bits.amount(edit self, symbol: Int, group: Int) -> Int {
  if symbol < group { return symbol }
  extra = symbol / group - 1
  ((group + symbol % group) << extra) + @next(extra)
}

fn inflated(packed: [u8]) -> List<u8> {
  var bits = Bits { bytes: packed }, out = List<u8>()
  loop {
    is_last = bits.next(1) == 1
    match bits.next(2) {
      0 => {
        bits.at = bits.at.round_up(8)
        for _ in 0..bits.next(32) & 0xFFFF { out.push(u8(bits.next(8))) }
      }
      1 => bits.unpack(fixed_codes(), edit out)
      else => bits.unpack(bits.own_codes(), edit out)
    }

    if is_last { return out }
  }
}

fn Bits.unpack(edit self, codes: (Code, Code), edit out: List<u8>) {
  loop {
    symbol = @symbol(codes.0)
    if symbol == 256 { return }
    if symbol < 256 {
      out.push(u8(symbol))
      continue
    }

    length = if symbol == 285 { 258 } else { 3 + @amount(symbol - 257, 4) }
    distance = 1 + @amount(@symbol(codes.1), 2)
    for _ in 0..length { out.push(out[out.size - distance]) }
  }
}

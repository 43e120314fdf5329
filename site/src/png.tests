// Reads the pixels of a PNG, so that a test can look at a download. It only knows the kind that a
// canvas writes, and panics at any other.

// Each row begins with the number of its filter, and then has four bytes for each pixel.
pub data Png { width: Int, height: Int, rows: List<u8> }

pub fn Png.read(file: [u8]) -> Png {
  (width, height) = (number_at(file, 16), number_at(file, 20))
  if file[24] != 8 or file[25] != 6 or file[28] != 0 { panic("this PNG isn't plain RGBA") }

  var packed = List<u8>(), at = 8
  while at < file.size {
    size = number_at(file, at)
    if file[at + 4..at + 8] == "IDAT".bytes { packed.extend(file[at + 8..at + 8 + size]) }
    at += size + 12
  }

  var rows = inflate(packed[2..])
  unfilter(edit rows, 1 + 4 * width)
  Png { width, height, rows }
}

// As in "#e0532f".
pub fn Png.color_at(self, x: Int, y: Int) -> Text {
  pixel = @rows[y * (1 + 4 * @width) + 1 + 4 * x..]
  if pixel[3] < 255 { panic("a pixel is see-through") }
  "#{pixel[..3].map(part => Int(part).hex(2)).join("")}"
}

fn number_at(file: [u8], at: Int) -> Int { Int(file.be32(at) else panic("this PNG is cut short")) }

fn unfilter(edit rows: List<u8>, row_size: Int) {
  for row in 0..rows.size / row_size {
    start = row * row_size
    for at in start + 1..start + row_size {
      left = if at > start + 4 { Int(rows[at - 4]) } else { 0 }
      above = if row > 0 { Int(rows[at - row_size]) } else { 0 }
      corner = if row > 0 and at > start + 4 { Int(rows[at - row_size - 4]) } else { 0 }
      rows[at] = u8.wrap(Int(rows[at]) + predicted(rows[start], left, above, corner))
    }
  }
}

fn predicted(filter: u8, left: Int, above: Int, corner: Int) -> Int {
  (off_left, off_above) = ((above - corner).abs(), (left - corner).abs())
  off_corner = (left + above - 2 * corner).abs()
  match filter {
    0 => 0
    1 => left
    2 => above
    3 => (left + above) / 2
    4 if off_left <= min(off_above, off_corner) => left
    4 => if off_above <= off_corner { above } else { corner }
    else => panic("a row has an unknown filter")
  }
}

// The rest follows RFC 1951.
data Bits { bytes: List<u8>, at: Int = 0 }

fn Bits.next(edit self, count: Int) -> Int {
  var number = 0
  for place in 0..count {
    number += ((Int(@bytes[@at / 8]) >> (@at % 8)) & 1) << place
    @at += 1
  }

  number
}

// A block that isn't compressed starts at the next whole byte, and gives its size twice.
fn Bits.stored(edit self) -> List<u8> {
  @at = 8 * @at.ceil_div(8)
  size = @next(16)
  @at += 16
  List.filled_by(size, _ => u8(@next(8)))
}

// A Huffman code, as the symbols whose codes have one bit, then those that have two, and so on.
type Code = List<List<Int>>

fn code_of(lengths: [Int]) -> Code {
  symbols = List.filled_by(lengths.size, at => Int(at))
  List.filled_by(15, shorter => symbols.filter(symbol => lengths[symbol] == shorter + 1))
}

fn Bits.symbol(edit self, code: Code) -> Int {
  var rank = 0
  for symbols in code {
    rank = 2 * rank + @next(1)
    if rank < symbols.size { return symbols[rank] }
    rank -= symbols.size
  }

  panic("no symbol has this code")
}

// A block's code for bytes and lengths, and its code for distances.
fn Bits.codes(edit self, are_fixed: Bool) -> (Code, Code) {
  if are_fixed {
    fixed = List.filled(144, 8) + List.filled(112, 9) + List.filled(24, 7) + List.filled(8, 8)
    return (code_of(fixed), code_of(List.filled(30, 5)))
  }

  symbol_count = 257 + @next(5)
  distance_count = 1 + @next(5)
  order = [16, 17, 18, 0, 8, 7, 9, 6, 10, 5, 11, 4, 12, 3, 13, 2, 14, 1, 15]
  var length_lengths = List.filled(order.size, 0), lengths = List<Int>()
  given = 4 + @next(4)
  for at in order[..given] { length_lengths[at] = @next(3) }

  code = code_of(length_lengths)
  while lengths.size < symbol_count + distance_count {
    (count, length) = match @symbol(code) {
      16 => (3 + @next(2), lengths[lengths.size - 1])
      17 => (3 + @next(3), 0)
      18 => (11 + @next(7), 0)
      other => (1, other)
    }

    lengths.grow_by(count, length)
  }

  (code_of(lengths[..symbol_count]), code_of(lengths[symbol_count..]))
}

// The first two groups of symbols stand for themselves, and each later group takes one more bit.
fn Bits.extended(edit self, symbol: Int, group: Int) -> Int {
  if symbol < 2 * group { return symbol }
  extra = symbol / group - 1
  ((group + symbol % group) << extra) + @next(extra)
}

fn inflate(bytes: [u8]) -> List<u8> {
  var bits = Bits { bytes }, plain = List<u8>(), is_last = false
  while not is_last {
    is_last = bits.next(1) == 1
    kind = bits.next(2)
    if kind == 0 {
      plain.append(bits.stored())
      continue
    }

    (symbols, distances) = bits.codes(kind == 1)
    loop {
      symbol = bits.symbol(symbols)
      if symbol == 256 { break }
      if symbol < 256 {
        plain.push(u8(symbol))
        continue
      }

      length = if symbol == 285 { 258 } else { 3 + bits.extended(symbol - 257, 4) }
      far = bits.symbol(distances)
      distance = 1 + bits.extended(far, 2)
      for _ in 0..length { plain.push(plain[plain.size - distance]) }
    }
  }

  plain
}

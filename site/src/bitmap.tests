// Reads the PNG that a canvas makes, so that a test can look at it. This copy of Stet has no
// library for that. RFC 1951 and the PNG standard describe each step.
import test_tabs { TestColor }

// Four bytes for each pixel, which are red, green, blue and alpha.
pub type Bitmap { pub readonly width: Int, pub readonly height: Int, bytes: List<u8> }

pub fn Bitmap.color(self, x: Int, y: Int) -> TestColor {
  at = 4 * (y * @width + x)
  TestColor { r: @bytes[at], g: @bytes[at + 1], b: @bytes[at + 2], a: @bytes[at + 3] }
}

pub fn read_png(file: [u8]) -> Bitmap {
  if file[24] != 8 or file[25] != 6 or file[28] != 0 { panic("this isn't plain 8-bit RGBA") }
  var packed = List<u8>(), at = 8
  while at < file.size {
    size = number_at(file, at)
    if file[at + 4..].starts_with("IDAT") { packed.extend(file[at + 8..at + 8 + size]) }
    at += size + 12
  }

  (width, height) = (number_at(file, 16), number_at(file, 20))
  Bitmap { width, height, bytes: unfilter(inflate(packed[2..]), 4 * width) }
}

fn number_at(file: [u8], at: Int) -> Int { file.be32(at) else panic("the file is cut short") }

// Each row says how its bytes are guessed from their neighbors, and then has the differences.
fn unfilter(rows: [u8], stride: Int) -> List<u8> {
  var bytes = List<u8>()
  for row in rows.chunks(stride + 1) {
    for x in 0..stride {
      at = bytes.size
      left: Int = if x >= 4 { bytes[at - 4] } else { 0 }
      above: Int = if at >= stride { bytes[at - stride] } else { 0 }
      guess = match row[0] {
        0 => 0
        1 => left
        2 => above
        3 => (left + above) / 2
        else => paeth(left, above, if x >= 4 and at >= stride { bytes[at - stride - 4] } else { 0 })
      }

      bytes.push(u8.wrap(guess + row[x + 1]))
    }
  }

  bytes
}

fn paeth(left: Int, above: Int, corner: Int) -> Int {
  [left, above, corner].min_by(near => (left + above - corner - near).abs()) else left
}

type Bits { bytes: [u8], at: Int = 0 }

fn Bits.number(edit self, count: Int) -> Int {
  var number = 0
  for place in 0..count {
    number += ((Int(@bytes[@at / 8]) >> (@at % 8)) & 1) << place
    @at += 1
  }

  number
}

// A Huffman code: how many symbols have each length, and the symbols in order of length.
data Code { counts: List<Int>, symbols: List<Int> }

fn Code.new(lengths: [Int]) -> Code {
  var symbols = List<Int>()
  for length in 1..16 {
    for symbol, its_length in lengths {
      if its_length == length { symbols.push(symbol) }
    }
  }

  Code { counts: List.filled_by(15, i => lengths.count(length => length == i + 1)), symbols }
}

fn Bits.symbol(edit self, code: Code) -> Int {
  var rank = 0, shorter = 0
  for count in code.counts {
    rank = 2 * rank + @number(1)
    if rank < count { return code.symbols[shorter + rank] }
    rank -= count
    shorter += count
  }

  panic("there's no such code")
}

// The lengths of a block's two codes: one for bytes and sizes, and one for distances.
fn Bits.code_lengths(edit self) -> (List<Int>, List<Int>) {
  (literals, distances, listed) = (257 + @number(5), 1 + @number(5), 4 + @number(4))
  order = [16, 17, 18, 0, 8, 7, 9, 6, 10, 5, 11, 4, 12, 3, 13, 2, 14, 1, 15]
  var first = List.filled(order.size, 0)
  for symbol in order[..listed] { first[symbol] = @number(3) }
  code = Code(first)
  var lengths = List<Int>()
  while lengths.size < literals + distances {
    (count, length) = match @symbol(code) {
      16 => (3 + @number(2), lengths[lengths.size - 1])
      17 => (3 + @number(3), 0)
      18 => (11 + @number(7), 0)
      plain => (1, plain)
    }

    lengths.grow_by(count, length)
  }

  (lengths[..literals], lengths[literals..])
}

fn fixed_code_lengths() -> (List<Int>, List<Int>) {
  (
    List.filled(144, 8) + List.filled(112, 9) + List.filled(24, 7) + List.filled(8, 8),
    List.filled(30, 5),
  )
}

// A size or a distance. Each `group` of symbols takes one more extra bit than the last.
fn Bits.amount(edit self, symbol: Int, group: Int) -> Int {
  if symbol < group { return symbol }
  extra = symbol / group - 1
  ((group + symbol % group) << extra) + @number(extra)
}

fn inflate(packed: [u8]) -> List<u8> {
  var bits = Bits { bytes: packed }, bytes = List<u8>()
  loop {
    (is_last, kind) = (bits.number(1) == 1, bits.number(2))
    if kind == 0 {
      bits.at = bits.at.round_up(8)
      size = bits.number(32) & 0xffff
      for _ in 0..size { bytes.push(u8(bits.number(8))) }
    } else {
      (literals, distances) = if kind == 1 { fixed_code_lengths() } else { bits.code_lengths() }
      bits.read_block(Code(literals), Code(distances), edit bytes)
    }

    if is_last { return bytes }
  }
}

fn Bits.read_block(edit self, literals: Code, distances: Code, edit bytes: List<u8>) {
  loop {
    symbol = @symbol(literals)
    if symbol == 256 { return }
    if symbol < 256 {
      bytes.push(u8(symbol))
      continue
    }

    size = if symbol == 285 { 258 } else { 3 + @amount(symbol - 257, 4) }
    distance_symbol = @symbol(distances)
    distance = 1 + @amount(distance_symbol, 2)
    for _ in 0..size { bytes.push(bytes[bytes.size - distance]) }
  }
}

// Reads back the PNG files that the page saves, so that a test can see what's in them.
import cursor/low_bits { Reader }

// Returns the bytes of a picture that has four for each pixel.
pub fn pixels_of(png: [u8]) -> List<u8> {
  var packed = List<u8>(), at = 8
  while png.be32(at) is some(size) {
    if png[at + 4..at + 8] == "IDAT" { packed.extend(png[at + 8..at + 8 + Int(size)]) }
    at += Int(size) + 12
  }

  width = png.be32(16) else panic("it has no header")
  unfiltered(inflated(packed[2..]), 4 * Int(width))
}

fn unfiltered(rows: [u8], stride: Int) -> List<u8> {
  var out = List.filled(stride, u8(0))
  for row in rows.chunks(stride + 1) {
    for x, byte in row[1..] {
      up = Int(out[out.size - stride])
      left = if x < 4 { 0 } else { Int(out[out.size - 4]) }
      corner = if x < 4 { 0 } else { Int(out[out.size - stride - 4]) }
      guess = match row[0] {
        0 => 0
        1 => left
        2 => up
        3 => (left + up) / 2
        else => [left, up, corner].min_by(it => (left + up - corner - it).abs())
          else panic("there are three")
      }

      out.push(u8.wrap(guess + byte))
    }
  }

  out[stride..]
}

// A Huffman code: how many symbols have each length, and the symbols from shortest to longest.
data Code { counts: List<Int>, symbols: List<Int> }

fn Code.new(lengths: [Int]) -> Code {
  used = List.filled_by(lengths.size, i => i).filter(i => lengths[i] > 0)
  Code {
    counts: List.filled_by(16, n => lengths.count(it => it == n)),
    symbols: used.sorted_by(i => lengths[i]),
  }
}

fn Code.next(self, edit input: Reader) -> Int {
  var rank = 0, shorter = 0
  for count in @counts[1..] {
    rank = 2 * rank + input.unsigned(1)
    if rank < count { return @symbols[shorter + rank] }
    rank -= count
    shorter += count
  }

  panic("the code has no such symbol")
}

// A block's codes for its bytes and lengths, and for its distances.
fn read_codes(edit input: Reader, is_fixed: Bool) -> (Code, Code) {
  if is_fixed {
    fixed = List.filled(144, 8) + List.filled(112, 9) + List.filled(24, 7) + List.filled(8, 8)
    return (Code(fixed), Code([5; 30]))
  }

  literals = input.unsigned(5) + 257
  total = literals + input.unsigned(5) + 1
  var sizes = [0; 19], lengths = List<Int>()
  order = [16, 17, 18, 0, 8, 7, 9, 6, 10, 5, 11, 4, 12, 3, 13, 2, 14, 1, 15]
  for i in 0..input.unsigned(4) + 4 { sizes[order[i]] = input.unsigned(3) }
  code = Code(sizes)
  while lengths.size < total {
    match code.next(edit input) {
      16 => lengths.grow_by(3 + input.unsigned(2), lengths[lengths.size - 1])
      17 => lengths.grow_by(3 + input.unsigned(3), 0)
      18 => lengths.grow_by(11 + input.unsigned(7), 0)
      length => lengths.push(length)
    }
  }

  (Code(lengths[..literals]), Code(lengths[literals..]))
}

// Lengths and distances come in groups of symbols, and each group has one more extra bit.
fn read_amount(edit input: Reader, symbol: Int, group: Int) -> Int {
  if symbol < 2 * group { return symbol }
  extra = symbol / group - 1
  ((group + symbol % group) << extra) + input.unsigned(extra)
}

fn inflated(packed: [u8]) -> List<u8> {
  var input = low_bits.reader(packed), out = List<u8>()
  loop {
    is_last = input.unsigned(1) == 1
    match input.unsigned(2) {
      0 => read_plain_block(edit input, edit out)
      kind => read_coded_block(edit input, edit out, kind == 1)
    }

    if is_last { return out }
  }
}

fn read_plain_block(edit input: Reader, edit out: List<u8>) {
  _ = input.align()
  size = input.unsigned(16)
  input.skip(16)
  for _ in 0..size { out.push(u8(input.unsigned(8))) }
}

fn read_coded_block(edit input: Reader, edit out: List<u8>, is_fixed: Bool) {
  (literals, distances) = read_codes(edit input, is_fixed)
  loop {
    match literals.next(edit input) {
      256 => return
      byte if byte < 256 => out.push(u8(byte))
      symbol => {
        length = if symbol == 285 { 258 } else { 3 + read_amount(edit input, symbol - 257, 4) }
        distance_symbol = distances.next(edit input)
        distance = 1 + read_amount(edit input, distance_symbol, 2)
        for _ in 0..length { out.push(out[out.size - distance]) }
      }
    }
  }
}

// Writes an animated GIF, which is a header, the frames and a trailer.
import cursor/low_bits

// A GIF counts time in hundredths of a second, so this has to divide 100.
pub const frames_per_second = 25

pub const trailer: u8 = 0x3b

const clear_code = 256
const end_code = 257
const max_codes = 4096

// `colors` has three bytes for each of up to 256 colors.
pub fn header(width: Int, height: Int, colors: [u8]) -> List<u8> {
  var bytes = List<u8>()
  bytes.extend("GIF89a")
  bytes.put_le16(u16(width))
  bytes.put_le16(u16(height))

  // A table of 256 colors follows, which all the frames share.
  bytes.extend([0xf7, 0, 0])
  bytes.extend(colors)
  bytes.grow_by(3 * 256 - colors.size, 0)

  // This extension says to repeat forever.
  bytes.extend([0x21, 0xff, 11])
  bytes.extend("NETSCAPE2.0")
  bytes.extend([3, 1, 0, 0, 0])
  bytes
}

pub fn frame(width: Int, height: Int, indexes: [u8]) -> List<u8> {
  // The frame's delay comes first, and then its place, which is the top left corner.
  var bytes: List<u8> = [0x21, 0xf9, 4, 0, u8(100 / frames_per_second), 0, 0, 0]
  bytes.extend([0x2c, 0, 0, 0, 0])
  bytes.put_le16(u16(width))
  bytes.put_le16(u16(height))

  // It has no colors of its own, and an index has eight bits.
  bytes.extend([0, 8])
  for block in compressed(indexes).chunks(255) {
    bytes.push(u8(block.size))
    bytes.extend(block)
  }

  bytes.push(0)
  bytes
}

// This is LZW, in which each new code stands for an earlier one and one more index.
fn compressed(indexes: [u8]) -> List<u8> {
  var out = low_bits.Writer(), codes = Map<Int, Int>(), width = 9
  out.put(clear_code, width)
  var code = Int(indexes[0])
  for index in indexes[1..] {
    pair = code * 256 + index
    if codes.get(pair) is some(longer) {
      code = longer
      continue
    }

    out.put(code, width)
    code = index
    next_code = end_code + 1 + codes.size
    if next_code == max_codes {
      out.put(clear_code, width)
      codes.clear()
      width = 9
    } else {
      codes[pair] = next_code
      if next_code == 1 << width { width += 1 }
    }
  }

  out.put(code, width)

  // A reader adds a code after this last one too, which may widen the next that it reads.
  is_wider = end_code + 1 + codes.size == 1 << width and width < 12
  out.put(end_code, if is_wider { width + 1 } else { width })
  out.finish()
}

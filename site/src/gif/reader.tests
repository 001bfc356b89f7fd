// A plain GIF reader, written from the standard, so that a test can see what a saved file shows.
import cursor/low_bits

pub data Frame { hundredths: Int, packed: List<u8> }

pub data Gif {
  width: Int,
  height: Int,
  colors: List<u8>,
  loops_forever: Bool = false,
  frames: List<Frame> = [],
}

fn number_at(bytes: [u8], at: Int) -> Int { bytes.le16(at) else panic("the file is cut short") }

pub fn Gif.new(file: [u8]) -> Gif {
  expect file[..6] == "GIF89a" and file[10] >= 0x80
  var at = 13 + 3 * (2 << Int(file[10] & 7)), hundredths = 0
  var gif = Gif { width: number_at(file, 6), height: number_at(file, 8), colors: file[13..at] }
  while file[at] != 0x3b {
    if file[at] == 0x21 {
      label = file[at + 1]
      at += 2
      body = read_blocks(file, edit at)
      if label == 0xff and body == concat(["NETSCAPE2.0", [1, 0, 0]]) { gif.loops_forever = true }
      if label == 0xf9 {
        expect body[0] == 0  // No color is transparent.
        hundredths = number_at(body, 1)
      }
    } else {
      // Each frame fills the picture, and has eight bits to an index and no colors of its own.
      expect [1, 3, 5, 7].map(it => number_at(file, at + it)) == [0, 0, gif.width, gif.height]
      expect file[at] == 0x2c and file[at + 9] == 0 and file[at + 10] == 8
      at += 11
      gif.frames.push(Frame { hundredths, packed: read_blocks(file, edit at) })
      hundredths = 0
    }
  }

  expect at == file.size - 1
  gif
}

// Returns four bytes for each of a frame's pixels.
pub fn Gif.pixels(self, frame: Int) -> List<u8> {
  var pixels = List<u8>()
  for index in decompressed(@frames[frame].packed) {
    pixels.extend(@colors[3 * Int(index)..3 * Int(index) + 3])
    pixels.push(255)
  }

  pixels
}

fn read_blocks(file: [u8], edit at: Int) -> List<u8> {
  var body = List<u8>()
  loop {
    size = Int(file[at])
    body.extend(file[at + 1..at + 1 + size])
    at += 1 + size
    if size == 0 { return body }
  }
}

pub fn decompressed(bytes: [u8]) -> List<u8> {
  var input = low_bits.reader(bytes), out = List<u8>(), width = 9
  var words = List<List<u8>>(), previous = List<u8>()
  loop {
    code = input.unsigned(width)
    if code == 257 { return out }
    if code == 256 {
      words = List.filled_by(258, i => List.filled(1, u8.wrap(i)))
      previous.clear()
      width = 9
      continue
    }

    word = if code == words.size { previous + [previous[0]] } else { copy words[code] }
    if not previous.is_empty() and words.size < 4096 { words.push(previous + [word[0]]) }
    if words.size == 1 << width and width < 12 { width += 1 }
    out.extend(word)
    previous = word
  }
}

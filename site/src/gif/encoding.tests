import random

// A plain reader, written from the GIF standard.
fn decompressed(bytes: [u8]) -> List<u8> {
  var input = low_bits.reader(bytes), out = List<u8>(), width = 9
  var words = List<List<u8>>(), previous = List<u8>()
  loop {
    code = input.unsigned(width)
    if code == 257 { return out }
    if code == 256 {
      words = List.filled_by(258, i => List.filled(1, u8.wrap(i)))
      previous.clear()
      width = 9
      continue
    }

    word = if code == words.size { previous + [previous[0]] } else { copy words[code] }
    if not previous.is_empty() and words.size < 4096 { words.push(previous + [word[0]]) }
    if words.size == 1 << width and width < 12 { width += 1 }
    out.extend(word)
    previous = word
  }
}

test "indexes read back" (first: u8, rest: List<u8>) {
  expect decompressed(compressed([first] + rest)) == [first] + rest
}

test "they read back around each point where codes widen or run out" {
  var rng = random.new(1)
  colors = each(1, 3, 256)
  noise = List.filled_by(60_000, _ => u8(rng.below(colors)))
  for (from, to) in [(250, 262), (760, 790), (3900, 4020), (59_999, 60_000)] {
    for size in from..to {
      expect decompressed(compressed(noise[..size])) == noise[..size]
    }
  }
}

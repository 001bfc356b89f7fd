import random
import ./reader { decompressed }

test "indexes read back" (first: u8, rest: List<u8>) {
  expect decompressed(compressed([first] + rest)) == [first] + rest
}

test "they read back around each point where codes widen or run out" {
  var rng = random.new(1)
  colors = each(1, 3, 256)
  noise = List.filled_by(60_000, _ => u8(rng.below(colors)))
  for (from, to) in [(250, 262), (760, 790), (3900, 4020), (59_999, 60_000)] {
    for size in from..to {
      expect decompressed(compressed(noise[..size])) == noise[..size]
    }
  }
}

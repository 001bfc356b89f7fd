import ../examples { three_rooms }
import ../picture { Shot, paint }

// How many levels a channel is off by, on average, once it has been through the palette.
fn error_in(pixels: [u8], width: Int) -> F64 {
  palette = Palette(pixels)
  var total = 0
  for i, index in palette.indexes(pixels, width) {
    for channel in 0..3 {
      total += (Int(palette.colors[3 * Int(index) + channel]) - Int(pixels[4 * i + channel])).abs()
    }
  }

  F64(total) / F64(pixels.size / 4 * 3)
}

test "a few colors are each given a place" {
  pixels: List<u8> = [250, 2, 2, 255, 2, 102, 2, 255, 250, 2, 2, 255]
  expect Palette(pixels).colors.size == 6 and error_in(pixels, 3) == 0.0
}

test "a room uses all 256 colors, and stays within a few levels of its own" {
  pixels = paint(three_rooms(), Shot { subject: :room(0), width: 160, height: 120 }, 0, 120)
  expect Palette(pixels).colors.size == 3 * 256 and error_in(pixels, 160) < 4.0
}

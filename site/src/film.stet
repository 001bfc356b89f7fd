// One lap of the zoom, as the frames of a GIF.
import ./design { Design }
import ./gif/encoding { frames_per_second }
import ./gif/palette { Palette }
import ./picture { paint }

// The colors are chosen from this many small frames, spread over the lap.
const samples = 12
const sample_size = 240

pub fn frame_count(design: Design) -> Int { design.seconds * frames_per_second }

fn pixels(design: Design, size: Int, tick: Int) -> List<u8> {
  shot = design.shot(design.moment(tick, frame_count(design)), size)
  paint(design.house, shot, 0, shot.height)
}

// All the frames share one palette, so that colors don't flicker.
pub fn palette_for(design: Design) -> Palette {
  var seen = List<u8>()
  for i in 0..samples {
    seen.extend(pixels(design, sample_size, frame_count(design) * i / samples))
  }

  Palette(seen)
}

pub fn frame(design: Design, size: Int, palette: Palette, tick: Int) -> List<u8> {
  (width, height) = design.format.pixels(size)
  encoding.frame(width, height, palette.indexes(pixels(design, size, tick), width))
}

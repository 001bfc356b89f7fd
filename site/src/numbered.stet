// One lap of the zoom, as numbered pictures.
import ./design { Design }
import ./picture { Instant, Shot }

// Pictures are numbered from 1, as the counter's frames are.
pub fn shot(design: Design, size: Int, number: Int) -> Shot {
  instant = Instant {
    tick: number - 1,
    ticks_per_lap: design.ticks_per_lap(),
    twist: F64(design.twist),
  }

  Shot { ..design.shot(:zoom(instant), size), is_blurred: design.has_blur }
}

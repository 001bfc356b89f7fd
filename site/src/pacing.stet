// Trades a moving picture's sharpness against its frame rate.

const least_scale = 0.5
const step = 0.02

// A scale is the number of pixels that are painted across each CSS pixel. Detail that's finer than
// 1 is worth having only at 60 frames a second, but the picture gets coarser only to stay above 30.
pub fn next_scale(scale: F64, frame_time: Duration, screen_scale: F64) -> F64 {
  allowed = if scale > 1.0 { 17ms } else { 33ms }
  ample = if scale >= 1.0 { 12ms } else { 27ms }
  change = if frame_time > allowed { -step } else if frame_time < ample { step } else { 0.0 }
  min(max((scale + change).round_to(2), least_scale), screen_scale)
}

test "the scale settles at what the device can paint in time" {
  for (ms_at_scale_1, expected) in [
    (1.0, 2.0), (6.0, 1.42), (25.0, 1.0), (50.0, 0.82), (900.0, 0.5),
  ] {
    var scale = 1.0
    for _ in 0..100 {
      frame_time = Duration.from_ms((ms_at_scale_1 * scale * scale).to_int_clamped(0, 9999))
      scale = next_scale(scale, frame_time, 2.0)
    }

    expect scale == expected
  }
}

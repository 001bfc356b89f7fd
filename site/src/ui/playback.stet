// Where the zoom has got to.
import ../flight { recounted }
import ./studio

pub fn prefers_stillness() -> Bool { Window.matches_media("(prefers-reduced-motion: reduce)") }

pub var is_playing = not prefers_stillness()

// The zoom waits while a moment of it is being saved.
pub var is_saving = false

// This is a share of the lap, so the picture stays put when the lap's length is changed.
var progress = 0.0

// These follow the design by way of a task, which needs to know the tick that was showing.
var rate = studio.current.rate
pub var ticks_per_lap = studio.current.ticks_per_lap()

pub live tick = (@progress * F64(@ticks_per_lap)).to_int_clamped(0, @ticks_per_lap - 1)
pub live is_flying = @is_playing and not @is_saving and studio.flight is not none

pub fn toggle() {
  if studio.flight is not none { @is_playing = not @is_playing }
}

pub fn set_saving(is_open: Bool) { @is_saving = is_open }

// Stops at a tick. One that's past either end of the lap comes round to the other.
pub fn stop_at(wanted: Int) {
  if studio.flight is none { return }
  @is_playing = false
  @progress = progress_at(wanted.floor_mod(@ticks_per_lap), @ticks_per_lap)
}

// This is just after the tick begins, so that rounding can't give the one before.
fn progress_at(wanted: Int, count: Int) -> F64 { (F64(wanted) + 0.001) / F64(count) }

// The rate may be changed by its own control, Undo, another house or another tab.
task follow_design {
  restart on studio.current.seconds, studio.current.rate

  count = studio.current.ticks_per_lap()
  if studio.current.rate != @rate {
    @progress = progress_at(recounted(@tick, @ticks_per_lap, count), count)
  }

  (@rate, @ticks_per_lap) = (studio.current.rate, count)
}

task fly {
  run while @is_flying

  var last_frame = await Window.next_frame()
  loop {
    now = await Window.next_frame()

    // A hidden tab gets no frames, so a long gap counts as a short one.
    seconds = min(now - last_frame, 250.0) / 1000.0
    last_frame = now
    @progress = (@progress + seconds / F64(studio.current.seconds)).floor_mod(1.0)
  }
}

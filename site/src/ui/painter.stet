// Paints pictures in workers, and shows them on canvases.
import browser
import json
import worker
import ../darkroom
import ../house { House }
import ../pacing { next_scale }
import ../picture { Shot, Subject }

// A band is worth a worker of its own only if it has about this many pixels.
const pixels_per_band = 20_000

// A canvas on the screen has at most this many pixels each way.
const longest_side = 4096

// A worker's script couldn't be loaded.
pub data CannotPaint {}

fn paint_rows(house: House, shot: Shot, top: Int, bottom: Int) -> List<u8> {
  house_json = json.encode(house)
  await worker.run(() => darkroom.paint(house_json, shot, top, bottom)) else fail CannotPaint {}
}

pub fn worker_count() -> Int { navigator.hardware_concurrency.to_int_clamped(1, 8) }

// Rows of a picture, from `top` down.
pub data Band { top: Int, pixels: ImageData }

// Shares these rows among the workers.
pub fn paint_bands(house: House, shot: Shot, top: Int, bottom: Int) -> List<Band> {
  rows = bottom - top
  count = (shot.width * rows / pixels_per_band).clamp(1, worker_count())
  edges = List.filled_by(count, i => (top + rows * i / count, top + rows * (i + 1) / count))
  await all_of(edges, ((from, to)) => {
    bytes = await paint_rows(house, shot, from, to)
    Band { top: from, pixels: ImageData(Uint8ClampedArray(bytes), shot.width) }
  })
}

fn show(canvas: HTMLCanvasElement, house: House, shot: Shot) {
  bands = await paint_bands(house, shot, 0, shot.height)
  pen = canvas.get_context("2d") else fail CannotPaint {}
  if canvas.width != shot.width { canvas.width = shot.width }
  if canvas.height != shot.height { canvas.height = shot.height }
  for band in bands { pen.put_image_data(band.pixels, 0, band.top) }
}

// A picture that would be too large loses pixels both ways, so that it keeps its shape.
fn scaled(size: (Int, Int), wanted_scale: F64) -> (Int, Int) {
  scale = min(wanted_scale, F64(longest_side) / F64(max(size.0, size.1)))
  (whole_pixels(F64(size.0) * scale), whole_pixels(F64(size.1) * scale))
}

fn whole_pixels(length: F64) -> Int { length.round().to_int_clamped(1, longest_side) }

// Pictures are painted again when this changes, as it may if the window moves to another screen.
var screen_scale = window.device_pixel_ratio

task follow_screen {
  loop {
    _ = await window.match_media("(resolution: {@screen_scale}dppx)").next_change()
    @screen_scale = window.device_pixel_ratio
  }
}

// A canvas that keeps up with a house. If it falls behind, it skips to the latest picture.
pub view Picture(house: House, subject: Subject, label: Str, is_moving: Bool = false) {
  var size = (0, 0)
  var has_failed = false
  live wanted = (house, subject, is_moving, @size, @screen_scale)

  fn keep_painted(canvas: HTMLCanvasElement) {
    ResizeObserver(_ => @size = (canvas.client_width, canvas.client_height)).observe(canvas)
    @size = (canvas.client_width, canvas.client_height)
    var moving_scale = 1.0
    loop {
      painted = @wanted
      scale = if is_moving { moving_scale } else { window.device_pixel_ratio }
      (width, height) = scaled(@size, scale)
      shot = Shot { subject, width, height }
      began = Clock.monotonic()
      @has_failed = {
        await show(canvas, house, shot)
        false
      } catch CannotPaint(_) {
        true
      }

      if is_moving {
        moving_scale =
          next_scale(moving_scale, Clock.monotonic() - began, window.device_pixel_ratio)
      }

      await until @wanted != painted
    }
  }

  <canvas role="img" aria-label={label} on.mount={await keep_painted(element)}></canvas>
  if @has_failed {
    <p class="unpainted">"This couldn't be painted. Try reloading the page."</p>
  }
}

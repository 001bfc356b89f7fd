import test_tabs { BrowserTab, role, wait }
import ./visitor { canvas_size, dial, open_flying, open_stopped }

with test_tabs

const zoom = role(:img, "The endless zoom")

fn has_every_pixel(tab: BrowserTab, canvas: Str, pixel_ratio: Int) -> Bool {
  wait(1s)
  box = tab.bounding_box(canvas)
  (width, height) = (box.width.round().to_int_clamped(), box.height.round().to_int_clamped())
  canvas_size(tab, canvas) == (pixel_ratio * width, pixel_ratio * height)
}

test "a paused picture has all of a sharp screen's pixels" {
  tab = open_flying()
  tab.resize(900, 500, pixel_ratio: 3.0)
  expect not has_every_pixel(tab, zoom, 3)
  tab.click("Pause")
  expect has_every_pixel(tab, zoom, 3) and has_every_pixel(tab, role(:img, "The open room"), 3)

  // The picture moves as it follows the dial, and then it's sharp again.
  tab.press_in(dial, "right")
  wait(1s)
  expect has_every_pixel(tab, zoom, 3)
}

test "a paused picture gains pixels when its window is moved to a sharper screen" {
  tab = open_stopped()
  for pixel_ratio in [1, 2, 3, 1] {
    tab.resize(880, 500, pixel_ratio: F64(pixel_ratio))
    expect has_every_pixel(tab, zoom, pixel_ratio)
  }
}

test "a picture stops at 4,096 pixels a side, and keeps its shape" {
  set_time_limit(120s)
  tab = open_stopped()
  tab.type("Picture shape", "Wide 16:9")
  tab.resize(2200, 1300, pixel_ratio: 3.0)
  wait(1s)
  (width, height) = canvas_size(tab, zoom)

  // The layout's size is rounded to a whole pixel.
  expect width == 4096 and (height - 2304).abs() <= 2
}

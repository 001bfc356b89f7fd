// Which way round a picture is, judged by where its furniture is seen.
import test_tabs { BrowserTab, role, wait }
import ./design { Design }
import ./examples { three_rooms }
import ./gif/reader { Gif }
import ./house { House }
import ./house_file
import ./picture { Instant, Shot, Subject, paint }
import ./piece { Piece, Pose }
import ./plane { Point }
import ./png_reader { pixels_of }
import ./samples {
  difference, frame_of, house_of, parlor_frame, small_attic_frame, study_frame,
  three_rooms_reversing,
}
import ./visitor { canvas_size, counter, open_stopped, wait_for_save }
import ./zip_reader { files_in }

// Something that has a color of its own, and where that is in its room.
data Landmark { room: Int, point: Point }

const study_window = Landmark { room: 0, point: Point(260, -140) }
const parlor_window = Landmark { room: 1, point: Point(-289, -131) }
const parlor_plant = Landmark { room: 1, point: Point(296, 210) }
const attic_curtain = Landmark { room: 2, point: Point(186, -172) }

const first_frame = Subject.zoom(Instant { tick: 0, ticks_per_lap: 540, twist: 0.0 })

fn color_at(house: House, subject: Subject, point: Point) -> List<u8> {
  (x, y) = ((point.x * 10.0 + 4000.0).to_int_clamped(), (point.y * 10.0 + 3000.0).to_int_clamped())
  paint(house, Shot { subject, width: 8000, height: 6000 }, y, y + 1)[4 * x..4 * x + 3]
}

fn Landmark.is_at(self, house: House, subject: Subject, point: Point) -> Bool {
  difference(color_at(house, subject, point), color_at(three_rooms(), :room(@room), @point)) < 3.0
}

// Whether it's seen where it would be in a picture with this middle, scale and degrees of lean.
fn Landmark.is_in(
  self,
  house: House,
  subject: Subject,
  middle: Point,
  scale: F64,
  lean: F64 = 0.0,
  is_swapped: Bool = false,
) -> Bool {
  factor = Point.polar(scale, lean.to_radians())
  (own, other) = (middle + factor * @point, middle + factor * Point(-@point.x, @point.y))
  @is_at(house, subject, own) != is_swapped and @is_at(house, subject, other) == is_swapped
}

test "the Attic's small frame swaps the Parlor's window and plant, and the Study's frame doesn't" {
  house = three_rooms_reversing([small_attic_frame])
  landmark = each(parlor_window, parlor_plant)
  expect landmark.is_in(house, :room(2), Point(-308, -158), 0.14, is_swapped: true)
  expect landmark.is_in(house, first_frame, Point(-12, -86), 0.4)
}

test "through two reversed frames, the Attic is the right way round, and leans the other way" {
  house = three_rooms_reversing([study_frame, parlor_frame])
  expect study_window.is_in(house, first_frame, Point {}, 1.0)
  expect parlor_window.is_in(house, first_frame, Point(-12, -86), 0.4, is_swapped: true)

  // The Parlor's frame hangs at (42, -76), and is turned -7°.
  middle = Point(-12, -86) + Point(-42, -76) * 0.4
  expect attic_curtain.is_in(house, first_frame, middle, 0.4 * 0.39, lean: 7.0)
}

// The cat is black, and its room's wall is pale.
const cat = Piece(:cat, Pose { x: -320, y: -40, size: 50 })

// The side that has the cat, given the red at some share of the way across and down.
fn cat_side(red_at: fn(F64, F64) -> Int) -> Text {
  match (red_at(0.065, 0.52) < 100, red_at(0.935, 0.52) < 100) {
    (true, false) => "left"
    (false, true) => "right"
    else => "unclear"
  }
}

fn cat_side_in(pixels: [u8], width: Int) -> Text {
  cat_side((across, down) => {
    (x, y) = (F64(width) * across, F64(width) * 0.75 * down)
    pixels[4 * (width * y.to_int_clamped() + x.to_int_clamped())]
  })
}

fn cat_side_on(tab: BrowserTab, label: Str) -> Text {
  wait(100ms)
  (width, height) = canvas_size(tab, role(:img, label))
  cat_side(
    (across, down) => tab.color_at(role(:img, label), F64(width) * across, F64(height) * down).r
  )
}

// With two reversed frames, the lap's middle is the second room. With one, that's a quarter of the
// way, and three quarters has the room the right way round.
test "the screen and all that's saved have the cat on the same side, and the workshop on its own"
    with test_tabs {
  set_time_limit(300s)
  (is_even, number, gif_frame, side) =
    each((true, 25, 25, "right"), (false, 13, 12, "right"), (false, 37, 37, "left"))
  house = house_of([[frame_of(1).reversed()], [cat, frame_of(0).reversed(is_even)]])
  tab = open_stopped()
  tab.store(:unsent, "design", house_file.write(Design { house, seconds: 2, rate: 24 }))
  tab.type("Moment", "{number - 1}")
  tab.click(role(:tab, "Parlor"))
  expect counter(tab) == "{number} / 48" and cat_side_on(tab, "The endless zoom") == side
  expect cat_side_on(tab, "The open room") == "left"

  tab.click("Save")
  expect cat_side_on(tab, "This moment") == side
  tab.type("From picture", "{number}")
  for size in ["1920 × 1440", "320 × 240", "1280 × 960, numbered"] {
    tab.click(size)
    wait_for_save(tab)
  }

  [still, gif, zip] = tab.downloads() else panic("there should be three files")
  expect cat_side_in(pixels_of(still.body), 1920) == side
  expect cat_side_in(Gif(gif.body).pixels(gif_frame), 320) == side
  pictures = files_in(zip.body)
  expect cat_side_in(pixels_of(pictures["lap-{number.zero_pad(4)}.png"]), 1280) == side
}

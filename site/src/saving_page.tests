import test_tabs { BrowserTab, becomes_true, css, wait }
import ./design { Design }
import ./examples { Example, three_rooms }
import ./film
import ./gif/reader { Gif, decompressed }
import ./house_file
import ./picture { Instant, Shot, Subject, paint }
import ./png_reader { pixels_of }
import ./samples { difference, small_file }
import ./visitor {
  Pointer, counter, dial, frame_showing, route, open_flying, open_stopped, press_outside,
  saved_file, shows, wait_for_save,
}

with test_tabs

test "a moment is saved as a large PNG in the chosen shape" {
  set_time_limit(120s)
  tab = open_stopped()
  tab.type("Moment", "123")
  tab.type("Picture shape", "Tall 9:16")
  tab.press_in(dial, "right")
  tab.click("Save")
  moment = Subject.zoom(Instant { tick: 123, ticks_per_lap: 540, twist: 1.0 })
  expect shows(tab, "This moment", three_rooms(), moment)
  tab.click("1080 × 1920")
  expect tab.is_disabled("2160 × 3840")
  file = saved_file(tab, "room-inside-itself.png")
  expect file.body[1..4] == "PNG" and file.body.be32(16) == 1080 and file.body.be32(20) == 1920
  expect pixels_of(file.body)
    == paint(three_rooms(), Shot { subject: moment, width: 1080, height: 1920 }, 0, 1920)
}

test "each larger still has the size on its button, and is painted from top to bottom" {
  set_time_limit(300s)
  (width, height) = each((3840, 2880), (7680, 5760))
  tab = open_stopped()
  tab.type("Moment", "400")
  tab.press_in(dial, "left")
  tab.click("Save")
  tab.click("{width} × {height}")
  file = saved_file(tab, "room-inside-itself.png")
  expect file.body.be32(16) == width and file.body.be32(20) == height

  pixels = pixels_of(file.body)
  moment = Subject.zoom(Instant { tick: 400, ticks_per_lap: 540, twist: -1.0 })
  for i in 0..=24 {
    y = (height - 1) * i / 24
    expect pixels[4 * width * y..4 * width * (y + 1)]
      == paint(three_rooms(), Shot { subject: moment, width, height }, y, y + 1)
  }
}

test "the zoom holds its moment while the dialog is open, and Cancel saves nothing" {
  tab = open_flying()
  tab.click("Save")
  moment = counter(tab)
  wait(1s)
  expect counter(tab) == moment
  tab.click("1920 × 1440")
  tab.click("Cancel")
  wait(1s)
  expect tab.downloads().is_empty() and counter(tab) != moment
}

// Save has a row of sizes for each thing that it paints, and this tries every row.
test "whatever Save is painting, a click or tap outside does nothing until it's done" {
  set_time_limit(300s)
  pointer = each(Pointer.mouse, Pointer.finger)
  tab = open_stopped()
  tab.store(:unsent, "design", small_file)
  tab.click("Save")
  rows = tab.count(css(".sizes"))
  for row in 0..rows {
    tab.click(css(":nth-child({row + 1} of .sizes) > button:first-child"))
    press_outside(tab, pointer: pointer)
    expect tab.is_visible("Painting…") and tab.is_focused("Cancel")
    wait_for_save(tab)
    expect tab.downloads().size == row + 1
  }

  expect tab.downloads().map(file => file.name)
    == ["room-inside-itself.png", "room-inside-itself.gif", "room-inside-itself-0001-0048.zip"]
  press_outside(tab, pointer: pointer)
  expect tab.count(css("dialog")) == 0
}

test "Escape closes Save, and drops a still or a GIF that's being painted" {
  set_time_limit(120s)
  tab = open_stopped()
  for size in [none, some("1920 × 1440"), some("320 × 240")] {
    tab.click("Save")
    if size is some(label) { tab.click(label) }
    tab.press("escape")
    wait(10s)
    expect tab.count(css("dialog")) == 0 and tab.downloads().is_empty()
  }
}

fn make_gif(tab: BrowserTab, width: Int, height: Int) -> Gif {
  tab.click("Save")
  tab.click("{width} × {height}")
  gif = Gif(saved_file(tab, "room-inside-itself.gif").body)
  expect (gif.width, gif.height) == (width, height) and gif.loops_forever
  gif
}

fn painted(instant: Instant, width: Int, height: Int) -> List<u8> {
  paint(three_rooms(), Shot { subject: :zoom(instant), width, height }, 0, height)
}

test "a lap is saved as a GIF that has each of its frames once, in order" {
  set_time_limit(120s)
  tab = open_stopped()
  tab.type("Lap", "2")
  tab.type("Frame rate", each("24 fps", "60 fps"))
  tab.type("Picture shape", "Wide 16:9")
  tab.press_in(dial, "right")
  gif = make_gif(tab, 320, 180)
  expect gif.frames.map(frame => frame.hundredths) == [4; 50]

  palette = film.palette_for(Design { house: three_rooms(), twist: 1, seconds: 2, format: :wide })
  expect gif.colors == palette.colors
  for tick, frame in gif.frames {
    expected = painted(Instant { tick, ticks_per_lap: 50, twist: 1.0 }, 320, 180)
    expect decompressed(frame.packed) == palette.indexes(expected, 320)
    expect difference(expected, gif.pixels(tick)) < 3.0
  }
}

test "each larger GIF shows what the screen does, a second into the lap" {
  set_time_limit(120s)
  (width, height) = each((270, 480), (405, 720))
  tab = open_stopped()
  tab.type("Lap", "3")
  tab.type("Picture shape", "Tall 9:16")
  tab.press_in(dial, "left")
  tab.type("Moment", "60")
  instant = Instant { tick: 60, ticks_per_lap: 180, twist: -1.0 }
  expect shows(tab, "The endless zoom", three_rooms(), :zoom(instant))

  gif = make_gif(tab, width, height)
  expect gif.frames.map(frame => frame.hundredths) == [4; 75]
  expect difference(painted(instant, width, height), gif.pixels(25)) < 3.0
}

test "with no loop, only a still is offered" {
  tab = open_stopped()
  tab.click("Start from")
  tab.click("An empty room")
  tab.click("Save")
  expect tab.texts(css(".sizes button")) == ["1920 × 1440", "3840 × 2880", "7680 × 5760"]
  expect tab.is_visible("There's no lap until some frames lead back to the starting room.")
}

test "the house is saved by itself, loop or no loop" {
  example = each(Example.gallery, Example.empty)
  tab = open_stopped()
  tab.click("Start from")
  tab.click(example.label)
  tab.click("Save")
  tab.click("Save the house")
  [file] = tab.downloads() else panic("there should be one file")
  expect file.name == "room-inside-itself.json" and house_file.read(file.body) == example.design()
  expect tab.is_visible("Saved room-inside-itself.json.")
}

fn bar(tab: BrowserTab) -> F64 {
  tab.value(css("progress")).to_float() else panic("it's a number")
}

test "each save fills the bar from empty, and only numbered pictures are counted" {
  set_time_limit(120s)
  tab = open_stopped()
  tab.store(:unsent, "design", small_file)
  tab.click("Save")
  tab.type("From picture", "40")
  for size in ["3840 × 2160", "1280 × 720, numbered", "320 × 180"] {
    tab.click(size)
    expect bar(tab) < 0.3 and tab.is_visible("Painting…")
    expect tab.count(css(".reached")) == if size.ends_with("numbered") { 1 } else { 0 }
    expect becomes_true(30s, () => bar(tab) > 0.5)
    wait_for_save(tab)
    expect tab.count(css("progress, .reached")) == 0
  }
}

test "Save keeps what's in it while it's open, and starts afresh the next time" {
  tab = open_stopped()
  tab.click("Save")
  tab.type("From picture", "7")
  tab.click("Save the house")

  // Another tab takes the loop away, and then makes one.
  tab.store(:unsent, "design", house_file.write(Example.empty.design()))
  expect not tab.is_visible("From picture")
  tab.store(:unsent, "design", small_file)
  expect tab.value("From picture") == "7" and tab.is_visible("Saved room-inside-itself.json.")

  tab.click("Close")
  tab.click("Save")
  expect tab.value("From picture") == "1" and not tab.is_visible("Saved room-inside-itself.json.")
}

test "README.md's first loop goes as it says" {
  set_time_limit(180s)
  tab = open_flying()
  tab.click(frame_showing("Parlor"))
  tab.click("Show Study")
  expect route(tab) == ["Study → Study", "Each lap shrinks 2.5× and doesn't turn."]

  // The 1 on the dial's right is at (28, -31).
  tab.point_at(dial, 0.0, -25.0)
  tab.pointer_down()
  tab.point_at(dial, 28.0, -31.0)
  tab.pointer_up()
  expect tab.attribute(dial, "aria-valuetext") == "1 spiral to the right"
  expect make_gif(tab, 480, 360).frames.size == 9 * 25
}

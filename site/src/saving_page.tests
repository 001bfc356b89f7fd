import test_tabs { becomes_true, css, wait }
import ./design { Design }
import ./examples { three_rooms }
import ./film
import ./gif/encoding
import ./picture { Instant, Shot, Subject, paint }
import ./png_reader { pixels_of }
import ./visitor { open_flying, open_stopped, shows }

with test_tabs

test "a moment is saved as a large PNG in the chosen shape" {
  set_time_limit(120s)
  tab = open_stopped()
  tab.type("Moment", "123")
  tab.type("Picture shape", "Tall 9:16")
  tab.press_in(css("[role=slider]"), "right")
  tab.click("Save")
  moment = Subject.zoom(Instant { tick: 123, ticks_per_lap: 540, twist: 1.0 })
  expect shows(tab, "This moment", three_rooms(), moment)
  tab.click("1080 × 1920")
  expect tab.is_disabled("2160 × 3840")
  expect becomes_true(10s, () => tab.is_visible("Saved room-inside-itself.png."))
  [file] = tab.downloads() else panic("there should be one file")
  expect file.body[1..4] == "PNG" and file.body.be32(16) == 1080 and file.body.be32(20) == 1920
  expect pixels_of(file.body)
    == paint(three_rooms(), Shot { subject: moment, width: 1080, height: 1920 }, 0, 1920)
}

test "the zoom holds its moment while the dialog is open, and Cancel saves nothing" {
  tab = open_flying()
  tab.click("Save")
  moment = tab.texts(css(".counter"))
  wait(1s)
  expect tab.texts(css(".counter")) == moment
  tab.click("1920 × 1440")
  tab.click("Cancel")
  wait(1s)
  expect tab.downloads().is_empty() and tab.texts(css(".counter")) != moment
}

test "a lap is saved as a GIF that has each of its frames once, in order" {
  set_time_limit(120s)
  tab = open_stopped()
  tab.type("Lap", "2")
  tab.type("Picture shape", "Wide 16:9")
  tab.click("Save")
  tab.click("320 × 180")
  expect becomes_true(10s, () => tab.is_visible("Saved room-inside-itself.gif."))

  design = Design { house: three_rooms(), seconds: 2, format: :wide }
  palette = film.palette_for(design)
  var expected = encoding.header(320, 180, palette.colors)
  for tick in 0..50 { expected.extend(film.frame(design, 320, palette, tick)) }
  expect tab.downloads()[0].body == expected + [0x3b]
}

test "with no loop, only a still is offered" {
  tab = open_stopped()
  tab.click("Start from")
  tab.click("An empty room")
  tab.click("Save")
  expect tab.texts(css(".sizes button")) == ["1920 × 1440", "3840 × 2880", "7680 × 5760"]
}

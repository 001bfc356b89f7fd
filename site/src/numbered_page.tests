import test_tabs { BrowserTab, becomes_true, css, wait }
import ./house_file
import ./picture { Instant, Shot, Subject, paint }
import ./png_reader { pixels_of }
import ./samples { is_average, small_file, small_house }
import ./ui/exports { PartSize }
import ./visitor { dial, open_stopped, press_outside, shows, wait_for_save }
import ./zip_reader { files_in }

with test_tabs

fn open_small_house() -> BrowserTab {
  tab = open_stopped()
  tab.store(:unsent, "design", small_file)
  tab
}

// What a ZIP with these pictures should list.
fn names(first: Int, last: Int) -> List<Text> {
  ["room-inside-itself.json"]
    + List.filled_by(last - first + 1, i => "lap-{(first + i).zero_pad(4)}.png")
}

fn sharp_picture(number: Int, width: Int, height: Int, twist: F64 = 0.0) -> List<u8> {
  subject = Subject.zoom(Instant { tick: number - 1, ticks_per_lap: 48, twist })
  paint(small_house(), Shot { subject, width, height }, 0, height)
}

test "a short lap is one ZIP, whose pictures are their stills, wherever it begins" {
  set_time_limit(300s)
  tab = open_small_house()
  tab.type("Moment", "24")
  tab.click("Save")
  expect tab.is_visible("48 PNGs at 24 frames a second, in ZIPs.")
  tab.click("1920 × 1080, numbered")
  wait_for_save(tab)
  expect tab.is_visible("Pictures 1 to 48 were saved.")
  tab.click("1920 × 1080")
  wait_for_save(tab)

  tab.type("From picture", "46")
  tab.click("1920 × 1080, numbered")
  wait_for_save(tab)
  expect tab.is_visible("Pictures 46 to 48 were saved.")

  [zip, still, rest] = tab.downloads() else panic("there should be three files")
  files = files_in(zip.body)
  expect zip.name == "room-inside-itself-0001-0048.zip" and files.keys() == names(1, 48)
  expect files["lap-0048.png"] != files["lap-0001.png"]
  expect pixels_of(files["lap-0025.png"]) == pixels_of(still.body)
  expect pixels_of(still.body) == sharp_picture(25, 1920, 1080)
  expect rest.name == "room-inside-itself-0046-0048.zip"
  expect files_in(rest.body).keys() == names(46, 48)
  expect files_in(rest.body).all((name, body) => files[name] == body)
}

test "a lap that's finished later comes in a ZIP that's named after its own pictures" {
  set_time_limit(120s)
  tab = open_stopped()
  tab.click("Save")
  for first in ["538", "540"] {
    tab.type("From picture", first)
    tab.click("1280 × 960, numbered")
    wait_for_save(tab)
  }

  expect tab.downloads().map(zip => zip.name)
    == ["room-inside-itself-0538-0540.zip", "room-inside-itself-0540-0540.zip"]
  expect tab.downloads().map(zip => files_in(zip.body).keys()) == [names(538, 540), names(540, 540)]
}

test "a moment has the same pixels at another rate" {
  set_time_limit(300s)
  tab = open_small_house()
  tab.type("Frame rate", "60 fps")
  tab.click("Save")
  tab.type("From picture", "61")
  tab.click("1920 × 1080, numbered")
  wait_for_save(tab)
  files = files_in(tab.downloads()[0].body)
  expect files.keys() == names(61, 120)
  expect pixels_of(files["lap-0061.png"]) == sharp_picture(25, 1920, 1080)
}

test "From picture has to be a whole number within the lap" {
  tab = open_small_house()
  tab.click("Save")
  expect tab.value("From picture") == "1"
  for typed in ["0", "49", "2.5", "", "-1", "1e1", "ten"] {
    tab.type("From picture", typed)
    tab.click("1280 × 720, numbered")
    wait(5s)
    expect tab.is_visible("“From picture” must be a whole number from 1 to 48.")
    expect tab.is_focused("From picture") and tab.downloads().is_empty()
  }
}

test "the keyboard alone can save the last picture at the largest size" {
  set_time_limit(120s)
  tab = open_small_house()
  tab.press_in("Save", "enter")
  for _ in 0..7 { tab.press("tab") }
  expect tab.is_focused("From picture")
  for key in ["4", "8", "tab", "tab", "tab", "enter"] { tab.press(key) }
  expect tab.is_focused("Cancel")
  wait_for_save(tab)
  expect tab.is_visible("Picture 48 was saved.") and tab.is_focused("Close")
  files = files_in(tab.downloads()[0].body)
  expect files.keys() == names(48, 48)
  expect pixels_of(files["lap-0048.png"]) == sharp_picture(48, 3840, 2160)
}

test "motion blur is in the numbered pictures, and not on the screen or in a still" {
  set_time_limit(400s)
  tab = open_small_house()
  tab.press_in(dial, "right")
  tab.click("Save")
  tab.click("Motion blur")
  moment = Subject.zoom(Instant { tick: 0, ticks_per_lap: 48, twist: 1.0 })
  expect shows(tab, "This moment", small_house(), moment)
  tab.click("1280 × 720, numbered")
  wait_for_save(tab)
  tab.click("1920 × 1080")
  wait_for_save(tab)
  tab.click("Close")
  expect shows(tab, "The endless zoom", small_house(), moment)

  [zip, still] = tab.downloads() else panic("there should be two files")
  files = files_in(zip.body)
  first_parts = [1529, 1531, 1533, 1535, 1, 3, 5, 7]
  last_parts = [1497, 1499, 1501, 1503, 1505, 1507, 1509, 1511]
  expect is_average(pixels_of(files["lap-0001.png"]), first_parts, 1280, 720)
  expect is_average(pixels_of(files["lap-0048.png"]), last_parts, 1280, 720)
  expect pixels_of(still.body) == sharp_picture(1, 1920, 1080, twist: 1.0)
}

test "motion blur is kept with the work, and Undo takes it back" {
  tab = open_stopped()
  tab.click("Save")
  expect not tab.is_checked("Motion blur")
  tab.click("Motion blur")
  tab.reload()
  tab.click("Save")
  expect tab.is_checked("Motion blur")
  tab.click("Motion blur")
  tab.click("Close")
  tab.click("Undo")
  tab.click("Save")
  expect tab.is_checked("Motion blur")
}

data SmallParts { size: Int }

SmallParts is PartSize {
  fn limit(self) -> Int { @size }
}

const small_part = 1_500_000

test "the parts of a long lap have each frame once, of the design as it was at first"
    with PartSize = SmallParts { size: small_part } {
  set_time_limit(300s)
  tab = open_small_house()
  tab.click("Save")
  tab.click("1280 × 720, numbered")
  tab.store(:unsent, "design", small_file.replace("emerald", "rose").replace("24", "30"))
  expect becomes_true(30s, () => not tab.downloads().is_empty()) and tab.is_visible("Cancel")
  wait_for_save(tab)

  var saved = 0, room_left = 0
  for zip in tab.downloads() {
    files = files_in(zip.body)
    pictures = files.values()[1..]
    expect zip.name
      == "room-inside-itself-{(saved + 1).zero_pad(4)}-{(saved + pictures.size).zero_pad(4)}.zip"
    expect files.keys() == names(saved + 1, saved + pictures.size)
    expect house_file.read(files[house_file.name]) == house_file.read(small_file)

    // With its name and headers, the first picture wouldn't have fitted in the part before.
    expect zip.body.size <= small_part and pictures[0].size + 100 > room_left
    room_left = small_part - zip.body.size
    for png in pictures {
      saved += 1
      expect pixels_of(png) == sharp_picture(saved, 1280, 720)
    }
  }

  expect saved == 48 and tab.downloads().size > 2
}

// The number of the last picture in the ZIPs so far.
fn last_saved(tab: BrowserTab) -> Int { tab.downloads().sum(zip => files_in(zip.body).size - 1) }

test "Cancel drops the unfinished part, and says which pictures were saved"
    with PartSize = SmallParts { size: small_part } {
  set_time_limit(300s)
  tab = open_small_house()
  tab.click("Save")
  tab.click("1280 × 720, numbered")
  expect becomes_true(30s, () => tab.is_visible("Picture 2 of 48. About 5 seconds left."))
  tab.press("escape")
  wait(10s)
  expect tab.is_visible("Canceled. No pictures were saved.") and tab.downloads().is_empty()

  tab.click("1280 × 720, numbered")
  expect becomes_true(30s, () => tab.downloads().size == 2)
  tab.click("Cancel")
  wait(10s)
  expect tab.downloads().size == 2
  expect tab.is_visible("Canceled. Pictures 1 to {last_saved(tab)} were saved.")
  tab.click("Close")
  expect tab.count(css("dialog")) == 0
}

test "a click outside Save doesn't stop a lap, though Escape does" {
  set_time_limit(300s)
  tab = open_small_house()
  tab.click("Save")
  tab.click("1280 × 720, numbered")
  press_outside(tab)
  wait_for_save(tab)
  expect tab.is_visible("Pictures 1 to 48 were saved.")
  expect tab.downloads().map(zip => files_in(zip.body).keys()) == [names(1, 48)]
  press_outside(tab)
  expect tab.count(css("dialog")) == 0

  tab.click("Save")
  tab.click("1280 × 720, numbered")
  press_outside(tab)
  tab.press("escape")
  wait(10s)
  expect tab.is_visible("Canceled. No pictures were saved.") and tab.downloads().size == 1
}

test "a failure saves no unfinished part, and says so" with PartSize = SmallParts { size: 2000 } {
  tab = open_small_house()
  tab.click("Save")
  tab.click("1280 × 720, numbered")
  wait_for_save(tab)
  expect tab.is_visible("This browser couldn't go on. No pictures were saved.")
  expect tab.downloads().is_empty()
}

test "on a phone, Save fits, and its message is in sight and clear of the field" {
  tab = open_small_house()
  tab.resize(340, 560)
  tab.click("Save")
  tab.type("From picture", "0")
  tab.click("1280 × 720, numbered")
  message = tab.bounding_box(css("dialog [role=status]"))
  expect message.y + message.height <= 560.0 and not tab.overflows_horizontally(css("dialog"))
  expect not tab.bounding_box(css("dialog footer")).overlaps(tab.bounding_box("From picture"))
}

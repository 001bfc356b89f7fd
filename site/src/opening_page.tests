import crc
import test_tabs { css, role, wait }
import ./design { Design }
import ./examples { Example, three_rooms }
import ./png_reader { pixels_of }
import ./samples { bad_files, small_file }
import ./visitor {
  counter, dial, kept_design, open_file, open_stopped, route, save_and_reopen, saved_file,
}

with test_tabs

const question = "Replace your own rooms?"
const refusal = "That file isn't a house that this page can open. Nothing was changed."

test "a saved house opens with all of its design, as one step of Undo" {
  set_time_limit(120s)
  name = `חדר "א" 🐈`
  tab = open_stopped()
  tab.type("Name", name)
  tab.click(role(:tab, "Attic"))
  tab.click("Start the zoom here")
  for _ in 0..2 { tab.press_in(dial, "left") }
  tab.type("Lap", "7")
  tab.type("Picture shape", "Tall 9:16")
  tab.type("Frame rate", "30 fps")
  tab.click("Save")
  tab.click("Motion blur")
  save_and_reopen(tab)

  var expected = Design {
    house: three_rooms(),
    twist: -2,
    seconds: 7,
    format: :tall,
    rate: 30,
    has_blur: true,
  }

  expected.house.rename(0, name)
  expected.house.start_in(2)
  expect not tab.is_visible(question) and kept_design(tab) == expected
  expect counter(tab) == "1 / 210" and route(tab)[0] == "Attic → {name} → Parlor → Attic"
  tab.click("Undo")
  expect kept_design(tab) == Example.empty.design()

  tab.click("Add cat")
  with_cat = kept_design(tab)
  open_file(tab, "house.json")
  expect tab.is_visible(question)
  tab.click("Keep them")
  expect kept_design(tab) == with_cat and tab.count(css(".target")) == 1
  open_file(tab, "house.json")
  tab.click("Replace them")
  expect kept_design(tab) == expected
}

// The page saved this, and painted the still below, before a frame could be reversed.
const older_file: [u8] = embed "golden/before_reversing.json"

test "an older file opens, and its still has the pixels that it had" {
  set_time_limit(120s)
  tab = open_stopped()
  tab.add_file("older.json", "application/json", older_file)
  open_file(tab, "older.json")
  expect kept_design(tab) == Design { house: three_rooms(), twist: 1, format: :tall }
  tab.type("Moment", "200")
  tab.click("Save")
  tab.click("1080 × 1920")
  file = saved_file(tab, "room-inside-itself.png")
  expect crc.crc32(0, pixels_of(file.body)) == 4033248889
}

test "a bad file gets a message and no question, and changes nothing" {
  set_time_limit(180s)
  tab = open_stopped()
  tab.click("New room")
  own = kept_design(tab)
  tab.click("Add cat")
  tab.click("Undo")
  for (name, contents) in bad_files() {
    expect not tab.is_visible(refusal)
    tab.add_file(name, "application/json", contents)
    open_file(tab, name)
    expect tab.is_visible(refusal) and not tab.is_visible(question) and kept_design(tab) == own
    wait(11s)
  }

  expect tab.is_enabled("Redo")
  tab.click("Undo")
  expect kept_design(tab) == Example.three_rooms.design() and tab.is_disabled("Undo")
  tab.click("Redo")
  open_file(tab, "half")
  tab.reload()
  expect tab.texts(role(:tab)) == ["Study", "Parlor", "Attic", "Kitchen"]
}

test "a file that's far larger than any house is refused unread" {
  set_time_limit(120s)
  tab = open_stopped()
  for size in [10_000_000, 10_000_001] {
    tab.add_file("{size}.json", "application/json", small_file.pad_end(size))
    open_file(tab, "{size}.json")
    expect tab.is_visible(refusal) == (size > 10_000_000) and counter(tab) == "1 / 48"
  }
}

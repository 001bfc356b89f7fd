// Helpers for the page tests.
import json
import test_tabs { BrowserTab, TestColor, TestFile, becomes_true, css, open_blank_tab, role, wait }
import ./design { Design }
import ./house { House }
import ./picture { Instant, Shot, Subject, paint }

const page = css("html")
pub const dial = css("[role=slider]")
pub const easel = css(".easel svg")
pub const cat = role(:button, "Cat")

// The open room's frame that shows this room.
pub fn frame_showing(room: Str) -> Text { role(:button, "Frame showing {room}") }

// A mouse or a finger. Its points are the window's, as a hand's are, however the page is scrolled.
pub type Pointer = mouse | finger

// A test can press only on what isn't behind a dialog, so `layer` has to be any dialog that's open.
pub fn Pointer.press(self, tab: BrowserTab, at: (F64, F64), layer: Str = page) {
  (x, y) = measured_from(tab, layer, at)
  if self == :finger { return tab.finger_down(layer, x, y) }
  tab.point_at(layer, x, y)
  tab.pointer_down()
}

pub fn Pointer.slide(self, tab: BrowserTab, to: (F64, F64)) {
  (x, y) = measured_from(tab, page, to)
  if self == :finger { tab.finger_move(page, x, y) } else { tab.point_at(page, x, y) }
}

pub fn Pointer.lift(self, tab: BrowserTab) {
  if self == :finger { tab.finger_up() } else { tab.pointer_up() }
}

fn measured_from(tab: BrowserTab, target: Str, at: (F64, F64)) -> (F64, F64) {
  box = tab.bounding_box(target)
  (at.0 - box.x, at.1 - box.y)
}

pub data Device { width: Int, height: Int, pointer: Pointer }

// Every frame is really painted, so the usual window is small and the frames are few.
const small_window = Device { width: 880, height: 500, pointer: :mouse }

fn blank_tab(device: Device) -> BrowserTab {
  tab = open_blank_tab()
  if device.pointer == :finger { tab.add_touch_screen() }
  tab.resize(device.width, device.height)
  tab.set_frame_rate(4)
  tab
}

pub fn open_flying() -> BrowserTab {
  tab = blank_tab(small_window)
  tab.visit("/")
  tab
}

// Someone who asks for less motion finds the zoom stopped at its first frame.
pub fn open_stopped(device: Device = small_window) -> BrowserTab {
  tab = blank_tab(device)
  tab.set_reduced_motion(true)
  tab.visit("/")
  tab
}

pub fn open_file(tab: BrowserTab, name: Str) {
  tab.click("Start from")
  tab.click("Open a house…")
  tab.type(css("#house-file"), name)
}

// With Save open, this saves the house, starts from an empty room, and opens the file.
pub fn save_and_reopen(tab: BrowserTab) {
  tab.click("Save the house")
  tab.click("Close")
  tab.add_file("house.json", "application/json", tab.downloads()[0].body)
  tab.click("Start from")
  tab.click("An empty room")
  tab.click("Replace them")
  open_file(tab, "house.json")
}

pub fn wait_for_save(tab: BrowserTab, at_most: Duration = 30s) {
  expect becomes_true(at_most, () => tab.is_visible("Close"))
}

// Waits for a still or a GIF, which has to be the only file that's saved.
pub fn saved_file(tab: BrowserTab, name: Str) -> TestFile {
  wait_for_save(tab, at_most: 10s)
  [file] = tab.downloads() else panic("there should be one file")
  expect file.name == name and tab.is_visible("Saved {name}.")
  file
}

pub fn remove_room(tab: BrowserTab) {
  tab.click("Remove room")
  tab.click("Remove it")
}

// Presses just to the left of the dialog that's open.
pub fn press_outside(tab: BrowserTab, pointer: Pointer = :mouse) {
  dialog = tab.bounding_box(css("dialog"))
  pointer.press(tab, (dialog.x - 10.0, dialog.y + 50.0), layer: css("dialog"))
  pointer.lift(tab)
}

pub fn tab_to(tab: BrowserTab, target: Str) {
  for _ in 0..60 {
    if tab.is_focused(target) { break }
    tab.press("tab")
  }

  expect tab.is_focused(target)
}

pub fn route(tab: BrowserTab) -> List<Text> { tab.texts(css(".route > *")) }

pub fn counter(tab: BrowserTab) -> Text { tab.texts(css(".counter")).join("") }

pub fn kept_design(tab: BrowserTab) -> Design? {
  json.try_decode<Design>(try tab.stored(:unsent, "design"))
}

pub fn canvas_size(tab: BrowserTab, canvas: Str) -> (Int, Int) {
  [width, height] = ["width", "height"].map(name => tab.attribute(canvas, name)?.to_int() else 0)
    else panic("there are two")
  (width, height)
}

// Whether a canvas has the picture that the rules paint, at twenty points spread over it.
pub fn canvas_shows(tab: BrowserTab, canvas: Str, house: House, subject: Subject) -> Bool {
  wait(100ms)
  (width, height) = canvas_size(tab, canvas)
  for row in 1..=4 {
    y = height * row / 5
    bytes = paint(house, Shot { subject, width, height }, y, y + 1)
    for column in 1..=5 {
      x = width * column / 6
      expected = TestColor { r: bytes[4 * x], g: bytes[4 * x + 1], b: bytes[4 * x + 2], a: 255 }
      if tab.color_at(canvas, F64(x) + 0.5, F64(y) + 0.5) != expected { return false }
    }
  }

  true
}

pub fn shows(tab: BrowserTab, label: Str, house: House, subject: Subject) -> Bool {
  canvas_shows(tab, role(:img, label), house, subject)
}

pub fn zoom_shows(tab: BrowserTab, house: House, tick: Int, twist: F64 = 0.0) -> Bool {
  shows(tab, "The endless zoom", house, :zoom(Instant { tick, ticks_per_lap: 540, twist }))
}

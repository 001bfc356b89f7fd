// Pressing and dragging pieces, in windows so short that the settings have to be scrolled to.
import test_tabs { BrowserTab, css, open_blank_tab, role, wait }
import ./visitor { kept_design }

with test_tabs

const cat = role(:button, "Cat")
const frame = role(:button, "Frame showing Parlor")

data Device { width: Int, height: Int, is_touched: Bool }

const laptop = Device { width: 1366, height: 650, is_touched: false }
const phone = Device { width: 390, height: 664, is_touched: true }

// Selects the Study's frame, and scrolls to the end of its settings.
fn open_scrolled(device: Device) -> BrowserTab {
  tab = open_blank_tab()
  if device.is_touched { tab.add_touch_screen() }
  tab.resize(device.width, device.height)
  tab.set_frame_rate(4)
  tab.set_reduced_motion(true)
  tab.visit("/")
  tab.click(frame)
  tab.scroll_by(frame, 0.0, 2000.0)
  tab
}

// These steps go by the window, as a hand does, wherever the room may have got to.
fn on_page(tab: BrowserTab, at: (F64, F64)) -> (F64, F64) {
  page = tab.bounding_box(css("html"))
  (at.0 - page.x, at.1 - page.y)
}

fn Device.press(self, tab: BrowserTab, at: (F64, F64)) {
  (x, y) = on_page(tab, at)
  if @is_touched { return tab.finger_down(css("html"), x, y) }
  tab.point_at(css("html"), x, y)
  tab.pointer_down()
}

fn Device.slide(self, tab: BrowserTab, to: (F64, F64)) {
  (x, y) = on_page(tab, to)
  if @is_touched { tab.finger_move(css("html"), x, y) } else { tab.point_at(css("html"), x, y) }
}

fn Device.lift(self, tab: BrowserTab) {
  if @is_touched { tab.finger_up() } else { tab.pointer_up() }
  wait(500ms)
}

fn middle_of(tab: BrowserTab, target: Str) -> (F64, F64) {
  box = tab.bounding_box(target)
  ((box.x + box.width / 2.0).round(), (box.y + box.height / 2.0).round())
}

fn selected(tab: BrowserTab) -> Text { tab.texts(css("#inspector h2")).join("") }

test "after a frame's settings, a cat that's dragged to the right stays on the floor" {
  device = each(laptop, phone)
  tab = open_scrolled(device)
  (x, y) = middle_of(tab, cat)
  device.press(tab, (x, y))
  device.slide(tab, (x + 40.0, y))
  device.lift(tab)

  // The room's 800 take 320 pixels on the laptop, and 354 on the phone.
  expect selected(tab) == "Cat"
  expect tab.attribute(cat, "transform")
    == "translate({if device == laptop { -10 } else { -20 }} 226) rotate(0)"
  tab.click("Undo")
  expect tab.attribute(cat, "transform") == "translate(-110 226) rotate(0)"
  expect tab.is_disabled("Undo")
}

test "after a frame's settings, a still tap selects the piece that's under it" {
  piece = each("Armchair", "Cat")
  tab = open_scrolled(phone)
  phone.press(tab, middle_of(tab, role(:button, piece)))
  phone.lift(tab)
  expect selected(tab) == piece
  expect kept_design(tab) is none and tab.is_disabled("Undo")
}

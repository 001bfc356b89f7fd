// Pressing and dragging pieces, in windows so short that the settings have to be scrolled to.
import random
import test_tabs { BrowserTab, css, role, wait }
import ./design { Design }
import ./examples { Example, three_rooms }
import ./house { Place }
import ./piece { Pose }
import ./plane { Point }
import ./visitor { Device, cat, easel, frame_showing, kept_design, open_stopped }

with test_tabs

const laptop = Device { width: 1366, height: 650, pointer: :mouse }
const phone = Device { width: 390, height: 664, pointer: :finger }

// Selects the Study's frame, and scrolls to the end of its settings.
fn open_scrolled(device: Device) -> BrowserTab {
  tab = open_stopped(device: device)
  frame = frame_showing("Parlor")
  tab.click(frame)
  tab.scroll_by(frame, 0.0, 2000.0)
  tab
}

fn middle_of(tab: BrowserTab, target: Str) -> (F64, F64) {
  box = tab.bounding_box(target)
  ((box.x + box.width / 2.0).round(), (box.y + box.height / 2.0).round())
}

fn selected(tab: BrowserTab) -> Text { tab.texts(css("#inspector h2")).join("") }

test "after a frame's settings, a cat that's dragged to the right stays on the floor" {
  set_time_limit(120s)
  device = each(laptop, phone)
  tab = open_scrolled(device)
  (x, y) = middle_of(tab, cat)
  device.pointer.press(tab, (x, y))
  device.pointer.slide(tab, (x + 40.0, y))
  device.pointer.lift(tab)
  wait(500ms)

  // The room's 800 take 320 pixels on the laptop, and 354 on the phone.
  expect selected(tab) == "Cat"
  expect tab.attribute(cat, "transform")
    == "translate({if device == laptop { -10 } else { -20 }} 226) rotate(0)"
  tab.click("Undo")
  expect tab.attribute(cat, "transform") == "translate(-110 226) rotate(0)"
  expect tab.is_disabled("Undo")
}

test "after a frame's settings, a still tap selects the piece that's under it" {
  set_time_limit(120s)
  piece = each("Armchair", "Cat")
  tab = open_scrolled(phone)
  phone.pointer.press(tab, middle_of(tab, role(:button, piece)))
  phone.pointer.lift(tab)
  wait(500ms)
  expect selected(tab) == piece
  expect kept_design(tab) is none and tab.is_disabled("Undo")
}

// A press on one of the pieces that are in sight, and how many pixels it then slides. The wheel
// may turn before the press, and in the middle of it.
data Stroke { piece: Int, across: Int, down: Int, scrolled_before: Int, scrolled_during: Int }

fn shifted(place: Place, across: F64, down: F64) -> Design {
  var design = Example.three_rooms.design()
  piece = design.house.rooms[place.room].pieces[place.piece]
  (x, y) = (piece.pose.x + across.to_int_clamped(), piece.pose.y + down.to_int_clamped())
  design.house.replace_piece(place, piece.posed(Pose { ..piece.pose, x, y }))
  design
}

// The room stays put, the piece that's under the pointer is selected, and it
// moves just as far as the pointer does, as one step of Undo.
fn check_stroke(device: Device, stroke: Stroke) {
  tab = open_scrolled(device)
  tab.scroll_by(css("#inspector"), 0.0, F64(stroke.scrolled_before))
  pieces = three_rooms().rooms[0].pieces
  middles = List.filled_by(pieces.size, i => middle_of(tab, css(".target:nth-of-type({i + 1})")))
  top = if device.width > 860 { tab.bounding_box(css(".workshop")).y } else { 0.0 }
  in_sight = List.filled_by(pieces.size, i => i).filter(i => middles[i].1 > top + 40.0)
  place = Place { room: 0, piece: in_sight[stroke.piece % in_sight.size] }
  (piece, (x, y)) = (pieces[place.piece], middles[place.piece])
  room = tab.bounding_box(easel)

  device.pointer.press(tab, (x, y))
  expect tab.bounding_box(easel) == room
  if device.pointer == :mouse { tab.scroll_by(easel, 0.0, F64(stroke.scrolled_during)) }
  device.pointer.slide(tab, (x + F64(stroke.across), y + F64(stroke.down)))
  device.pointer.lift(tab)
  wait(500ms)

  // Places are whole numbers, so the piece may end on either side of the exact one.
  fresh = Example.three_rooms.design()
  moved = kept_design(tab) else fresh
  exact = Point(F64(stroke.across), F64(stroke.down)) * 800.0 / room.width
  expect selected(tab) == piece.kind.label
  expect [exact.x.floor(), exact.x.ceil()].any(
    across => [exact.y.floor(), exact.y.ceil()].any(down => moved == shifted(place, across, down))
  )

  if moved != fresh { tab.click("Undo") }
  expect (kept_design(tab) else fresh) == fresh and tab.is_disabled("Undo")
}

// These cases are drawn by seed, since each takes seconds, and parameters would give hundreds.
test "in any window, a press selects the piece under it, which moves as the pointer does" {
  set_time_limit(300s)
  seed = each(0..12)
  var dice = random.new(seed)
  device = Device {
    width: 320 + dice.below(1100),
    height: 560 + dice.below(400),
    pointer: if seed % 2 == 0 { :finger } else { :mouse },
  }

  stroke = Stroke {
    piece: dice.below(9),
    across: dice.below(81) - 40,
    down: dice.below(81) - 40,
    scrolled_before: -dice.below(80),
    scrolled_during: dice.below(81) - 40,
  }

  check_stroke(device, stroke)
}

test "scrolling in the middle of a drag doesn't move the piece" {
  set_time_limit(120s)
  check_stroke(laptop, Stroke {
    piece: 7,
    across: 40,
    down: 0,
    scrolled_before: 0,
    scrolled_during: -40,
  })
}

test "a tap that slips selects the piece that it moved, and not the one that it uncovered" {
  set_time_limit(120s)
  tab = open_scrolled(phone)
  box = tab.bounding_box(cat)
  (x, y) = (box.x + 1.0, box.y + box.height - 4.0)
  phone.pointer.press(tab, (x, y))
  phone.pointer.slide(tab, (x + 6.0, y))
  phone.pointer.lift(tab)
  wait(500ms)
  expect selected(tab) == "Cat"
}

import test_tabs { BrowserTab, css, role }
import ./examples { three_rooms }
import ./house { House, Place }
import ./piece { Pose }
import ./visitor { cat, easel, frame_showing, kept_design, open_stopped, route, shows, zoom_shows }

with test_tabs

// The study's frame begins at (-12, -86), with a size of 40.
fn with_frame_at(pose: Pose) -> House {
  var house = three_rooms()
  house.replace_piece(Place { room: 0, piece: 8 }, house.rooms[0].pieces[8].posed(pose))
  house
}

fn easel_shows(tab: BrowserTab, house: House) -> Bool {
  shows(tab, "The open room", house, :room(0))
}

fn pull(tab: BrowserTab, from: (F64, F64), to: (F64, F64)) {
  tab.point_at(easel, from.0, from.1)
  tab.pointer_down()
  tab.point_at(easel, (from.0 + to.0) / 2.0, (from.1 + to.1) / 2.0)
  tab.point_at(easel, to.0, to.1)
}

test "a dragged frame moves in the room and in the zoom, and one Undo puts it back" {
  tab = open_stopped()
  pull(tab, (0.0, -80.0), (60.0, -40.0))
  tab.pointer_up()
  tab.point_at(easel, 200.0, 0.0)
  moved = with_frame_at(Pose { x: 48, y: -46, size: 40 })
  expect easel_shows(tab, moved) and zoom_shows(tab, moved, 0)
  tab.click("Undo")
  expect easel_shows(tab, three_rooms()) and tab.is_disabled("Undo")
  tab.press("ctrl+shift+z")
  expect easel_shows(tab, moved) and tab.is_disabled("Redo")
}

test "the handles resize and turn a frame, and the caption follows" {
  tab = open_stopped()
  tab.click(frame_showing("Parlor"))
  expect tab.is_disabled("Undo")
  pull(tab, (176.0, 62.0), (82.0, -12.0))
  tab.pointer_up()
  pull(tab, (-12.0, -166.0), (68.0, -166.0))
  tab.pointer_up()
  expect route(tab)[1] == "Each lap shrinks 33.7× and turns 50° clockwise."
  expect easel_shows(tab, with_frame_at(Pose { x: -12, y: -86, size: 20, turn: 45 }))
}

test "Escape or an interrupted touch takes back a drag" {
  tab = open_stopped()
  pull(tab, (0.0, -80.0), (60.0, -40.0))
  tab.press("escape")
  tab.point_at(easel, 90.0, 0.0)
  tab.pointer_up()
  tab.finger_down(easel, 0.0, -80.0)
  tab.finger_move(easel, 90.0, 0.0)
  tab.cancel_touch()
  expect easel_shows(tab, three_rooms()) and tab.is_disabled("Undo")
  tab.reload()
  expect easel_shows(tab, three_rooms())
}

test "removing a piece in the middle of a drag moves no other" {
  tab = open_stopped()
  pull(tab, (-296.0, 56.0), (-280.0, 56.0))
  tab.press("delete")
  tab.point_at(easel, 0.0, 0.0)
  tab.pointer_up()
  tab.press("delete")
  var house = three_rooms()
  house.remove_piece(Place { room: 0, piece: 2 })
  expect easel_shows(tab, house) and tab.count(css(".target")) == 8
}

test "the arrow keys move a piece as far as the wall" {
  tab = open_stopped()
  tab.press_in(frame_showing("Parlor"), "right")
  for _ in 0..5 { tab.press("shift+up") }
  expect easel_shows(tab, with_frame_at(Pose { x: -10, y: -157, size: 40 }))
}

test "pieces can be added until the room is full" {
  tab = open_stopped()
  for _ in 0..15 { tab.click("Add cat") }
  expect tab.count(cat) == 16 and tab.is_disabled("Add frame")
  expect tab.is_visible("This room is full. It holds 24 pieces.")
}

test "a piece that's dropped behind the zoom's frame can be pulled out again" {
  tab = open_stopped()
  pull(tab, (-296.0, -190.0), (0.0, -80.0))
  tab.pointer_up()
  pull(tab, (0.0, -80.0), (-296.0, -190.0))
  tab.pointer_up()
  expect tab.attribute(role(:button, "Clock"), "transform") == "translate(-296 -190) rotate(0)"
  expect easel_shows(tab, three_rooms()) and tab.is_enabled("Undo")
}

test "a piece that's brought to the front stays selected, and behind the zoom's frame" {
  tab = open_stopped()
  tab.click(role(:button, "Sideboard"))
  tab.click("Bring to front")
  expect tab.texts(css(".settings h2")) == ["Sideboard"]
  expect [7, 8, 9].map(nth => tab.name_of(css(".target:nth-of-type({nth})")))
    == ["Cat", "Sideboard", "Frame showing Parlor"]

  var house = three_rooms()
  house.reorder(Place { room: 0, piece: 4 }, 8)
  expect easel_shows(tab, house)
}

// A page test can't drag with the right button, so that's in test/right_button.py.
test "Escape or a press on the bare wall brings back the room's settings, and changes nothing" {
  tab = open_stopped()
  tab.click(cat)
  expect tab.texts(css(".settings h2")) == ["Cat"]
  tab.press("escape")
  expect tab.texts(css(".settings h2")) == ["Study"]

  tab.click(cat)
  expect tab.texts(css(".settings h2")) == ["Cat"]
  tab.point_at(easel, 0.0, -270.0)
  tab.pointer_down()
  tab.pointer_up()
  expect tab.texts(css(".settings h2")) == ["Study"]
  expect kept_design(tab) is none and tab.is_disabled("Undo")
}

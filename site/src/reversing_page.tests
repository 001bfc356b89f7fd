import test_tabs { BrowserTab, css, role }
import ./design { Design }
import ./examples { Example, three_rooms }
import ./piece { Kind }
import ./samples {
  attic_frame, parlor_frame, small_attic_frame, study_frame, three_rooms_reversing,
}
import ./visitor {
  counter, frame_showing, kept_design, open_stopped, remove_room, route, save_and_reopen, shows,
  tab_to, zoom_shows,
}

with test_tabs

const loop_of_three = "Study → Parlor → Attic → Study"

fn select_frame(tab: BrowserTab, room: Str, showing: Str) {
  tab.click(role(:tab, room))
  tab.focus(frame_showing(showing))
}

fn press_switch(tab: BrowserTab, room: Str, showing: Str) {
  select_frame(tab, room, showing)
  tab.click("Reversed")
}

test "reversing a frame that's off the loop changes its picture, and not the caption" {
  tab = open_stopped()
  press_switch(tab, "Attic", "Parlor")
  house = three_rooms_reversing([small_attic_frame])
  expect kept_design(tab) == Design { house } and shows(tab, "The open room", house, :room(2))
  expect route(tab) == [loop_of_three, "Each lap shrinks 16.9× and turns 5° clockwise."]

  // The switch follows the selection from one frame to the next.
  expect tab.is_checked("Reversed")
  tab.focus(frame_showing("Study"))
  expect not tab.is_checked("Reversed")
}

test "the zoom and its caption follow each reversal on the loop" {
  set_time_limit(120s)
  tab = open_stopped()
  press_switch(tab, "Study", "Parlor")
  expect route(tab) == [
    loop_of_three,
    "Each lap shrinks 285× and doesn't turn. It goes around twice, since once would end reversed.",
  ]

  expect counter(tab) == "1 / 540" and zoom_shows(tab, three_rooms_reversing([study_frame]), 0)
  press_switch(tab, "Parlor", "Attic")
  expect route(tab) == [loop_of_three, "Each lap shrinks 16.9× and turns 19° clockwise."]
  expect zoom_shows(tab, three_rooms_reversing([study_frame, parlor_frame]), 0)

  press_switch(tab, "Study", "Parlor")
  press_switch(tab, "Attic", "Study")
  expect route(tab)[1] == "Each lap shrinks 16.9× and turns 19° counterclockwise."
  tab.type("Moment", "300")
  expect zoom_shows(tab, three_rooms_reversing([parlor_frame, attic_frame]), 300)
  expect not zoom_shows(tab, three_rooms(), 300)
}

test "a frame stays reversed through other changes, a reload and a file" {
  set_time_limit(120s)
  tab = open_stopped()
  press_switch(tab, "Attic", "Parlor")
  tab.click("Restyle")
  tab.drag(frame_showing("Parlor"), role(:button, "Shelf"))
  tab.click("Show Study")
  design = kept_design(tab) else panic("a change is saved at once")
  frame = design.house.rooms[2].pieces[9]
  expect frame.style == 1 and frame.pose.y > -100 and frame.shows == 0
  expect frame.is_reversed and tab.is_checked("Reversed")

  small_frame = css(".target:nth-of-type(9)")
  tab.reload()
  tab.click(role(:tab, "Attic"))
  tab.focus(small_frame)
  expect tab.is_checked("Reversed")

  tab.click("Save")
  save_and_reopen(tab)
  tab.click(role(:tab, "Attic"))
  tab.focus(small_frame)
  expect kept_design(tab) == design and tab.is_checked("Reversed")

  tab.click("Reversed")
  expect not tab.is_checked("Reversed") and kept_design(tab) != design
  tab.click("Undo")
  tab.focus(small_frame)
  expect kept_design(tab) == design and tab.is_checked("Reversed")
}

test "the keyboard alone can reverse a frame, and each press is one step of Undo" {
  tab = open_stopped()
  tab_to(tab, frame_showing("Parlor"))
  tab.press("enter")
  tab_to(tab, role(:switch, "Reversed"))
  (plain, reversed) =
    (Example.three_rooms.design(), Design { house: three_rooms_reversing([study_frame]) })
  for expected in [reversed, plain, reversed] {
    tab.press("space")
    expect kept_design(tab) == expected and tab.is_focused("Reversed")
  }

  for expected in [plain, reversed, plain] {
    tab.press("ctrl+z")
    expect kept_design(tab) == expected
  }

  expect tab.is_disabled("Undo")
}

test "only a frame has the switch, even an empty one, and it's off for a new one" {
  set_time_limit(120s)
  tab = open_stopped()
  press_switch(tab, "Study", "Parlor")
  for kind in Kind.all {
    tab.click("Add {kind.name}")
    expect tab.is_visible("Reversed") == (kind == :frame)
    if kind == :frame { expect not tab.is_checked("Reversed") }
  }

  tab.click(role(:tab, "Parlor"))
  remove_room(tab)
  tab.click(role(:tab, "Study"))
  tab.focus(role(:button, "Empty frame"))
  expect tab.is_checked("Reversed")
}

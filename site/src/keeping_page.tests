import json
import test_tabs { css, role }
import ./design { Design }
import ./examples { Example }
import ./picture { Instant }
import ./visitor { dial, easel, kept_design, open_stopped, remove_room, route, shows }

with test_tabs

test "the work is still there after a reload, even a name that's half typed" {
  tab = open_stopped()
  tab.click("Start from")
  tab.click("One room, twisted")
  tab.type("Name", "Scull")
  tab.reload()
  expect route(tab) == ["Scull → Scull", "Each lap shrinks 2.2× and doesn't turn."]
  instant = Instant { tick: 0, ticks_per_lap: 240, twist: 2.0 }
  expect shows(tab, "The endless zoom", Example.one_room.design().house, :zoom(instant))
}

test "the work is kept in the area that outlasts a crash of the browser" {
  tab = open_stopped()
  tab.type("Name", "Den")
  expect tab.stored(:unsent, "design") is some(text) and text.contains("Den")
}

test "starting afresh can be undone" {
  tab = open_stopped()
  tab.click("New room")
  tab.click("Add lamp")
  tab.click("Start from")
  tab.click("An empty room")
  tab.click("Replace them")
  expect route(tab)[0] == "No frames lead back to Sunroom." and tab.count(css(".target")) == 0
  tab.click("Undo")
  expect tab.count(role(:tab)) == 4
}

test "picking an example and leaving doesn't lose someone's own rooms" {
  tab = open_stopped()
  tab.type("Name", "Den")
  tab.click("Start from")
  tab.click("Head over heels")
  tab.reload()
  expect tab.texts(role(:tab)) == ["Den", "Parlor", "Attic"]
}

test "one example follows another with no question" {
  tab = open_stopped()
  for example in Example.all.reversed() {
    tab.click("Start from")
    tab.click(example.label)
    expect kept_design(tab) == example.design()
  }
}

test "work on any part of a design is kept, unless its maker agrees to replace it" {
  set_time_limit(120s)
  tab = open_stopped()
  match each("house", "twist", "seconds", "rate", "format") {
    "house" => tab.click("Add cat")
    "twist" => tab.press_in(dial, "left")
    "seconds" => tab.type("Lap", "5")
    "rate" => tab.type("Frame rate", "24 fps")
    else => tab.type("Picture shape", "Square")
  }

  own = kept_design(tab) else panic("a change is saved at once")
  tab.click("Start from")
  tab.click("An empty room")
  if each(true, false) { tab.click("Keep them") } else { tab.press("escape") }
  expect kept_design(tab) == own and tab.is_focused("Start from")
}

test "two tabs take turns without losing each other's work" {
  (first, second) = (open_stopped(), open_stopped())
  first.type("Name", "Den")
  second.click("New room")
  expect first.is_disabled("Undo")
  first.click("Add cat")
  expect second.texts(role(:tab)) == ["Den", "Parlor", "Attic", "Kitchen"]
}

test "a drag ends if another tab takes away its room" {
  (first, second) = (open_stopped(), open_stopped())
  first.point_at(easel, 0.0, -80.0)
  first.pointer_down()
  remove_room(second)
  saved = kept_design(second) else panic("a change is saved at once")
  first.point_at(easel, 50.0, 0.0)
  first.pointer_up()
  expect kept_design(first) == saved and first.texts(role(:tab)) == ["Parlor", "Attic"]
}

test "saved rooms that can't be read are reported" {
  tab = open_stopped()
  tab.store(each(:unsent, :local), "design", `{"house":{"rooms":[],"start":0}}`)
  tab.reload()
  expect tab.is_visible("Your saved rooms couldn't be read, so here is an example.")
  expect route(tab)[0] == "Study → Parlor → Attic → Study"
}

test "work that an earlier version saved is carried on" {
  tab = open_stopped()
  tab.store(:local, "design", json.encode(Example.tumble.design()))
  tab.reload()
  expect tab.texts(role(:tab)) == ["Sunroom", "Attic"]
  tab.type("Name", "Den")
  tab.reload()
  expect tab.texts(role(:tab)) == ["Den", "Attic"]
}

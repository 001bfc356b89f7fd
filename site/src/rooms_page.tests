import test_tabs { css, role }
import ./examples { three_rooms }
import ./visitor {
  canvas_shows, frame_showing, open_stopped, remove_room, route, shows, zoom_shows,
}

with test_tabs

test "each room's tab has its picture" {
  tab = open_stopped()
  for room in 0..3 {
    expect canvas_shows(
      tab,
      css("[role=tab]:nth-child({room + 1}) canvas"),
      three_rooms(),
      :room(room),
    )
  }
}

test "a new room joins the loop once a frame shows it and one of its own leads back" {
  tab = open_stopped()
  tab.click("New room")
  expect tab.texts(role(:tab)) == ["Study", "Parlor", "Attic", "Kitchen"]
  tab.click(role(:tab, "Attic"))
  tab.click(frame_showing("Study"))
  tab.click("Show Kitchen")

  // The parlor and the attic still show each other, but that's no way back.
  expect route(tab)[0] == "No frames lead back to Study."
  tab.click(role(:tab, "Kitchen"))
  tab.click("Add frame")
  expect route(tab) == [
    "Study → Parlor → Attic → Kitchen → Study",
    "Each lap shrinks 70.3× and turns 5° clockwise.",
  ]
}

test "the zoom can start in another room, with a new name and walls" {
  tab = open_stopped()
  tab.click(role(:tab, "Attic"))
  tab.click("Start the zoom here")
  tab.click("Crimson")
  tab.type("Name", "jack's loft")
  expect route(tab)[0] == "jack's loft → Study → Parlor → jack's loft"

  var house = three_rooms()
  house.start_in(2)
  house.redecorate(2, :crimson)
  expect zoom_shows(tab, house, 0) and shows(tab, "The open room", house, :room(2))
  tab.type("Name", " ")
  expect tab.texts(role(:tab)) == ["Study", "Parlor", "Gallery"]
}

test "removing a room empties its frames, and can be undone" {
  tab = open_stopped()
  tab.click(role(:tab, "Attic"))
  remove_room(tab)
  remove_room(tab)
  expect tab.texts(role(:tab)) == ["Study"] and tab.is_disabled("Remove room")
  tab.click(role(:button, "Empty frame"))
  expect tab.texts(css(".note")) == ["This frame is empty. Choose a room for it to show."]
  tab.click("Undo")
  tab.click("Undo")
  expect zoom_shows(tab, three_rooms(), 0)
}

test "a house stops at six rooms, and undoing the open one opens another" {
  tab = open_stopped()
  for _ in 0..3 { tab.click("New room") }
  expect tab.count(role(:tab)) == 6 and not tab.is_visible("New room")
  tab.click("Undo")
  expect tab.value("Name") == "Sunroom"
}

test "the route's arrows point the right way among names that read from right to left" {
  tab = open_stopped()
  for (room, name) in [("Study", "חדר"), ("Parlor", "סלון"), ("Attic", "גג")] {
    tab.click(role(:tab, room))
    tab.type("Name", name)
  }

  [second, third] = ["סלון", "גג"].map(
    name => tab.bounding_box(css(".route :not(:has(*))", showing: name)).x
  ) else panic("there are two")
  expect route(tab)[0] == "חדר → סלון → גג → חדר" and second < third
}

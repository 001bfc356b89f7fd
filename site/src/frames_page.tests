import test_tabs { css, role, wait }
import ./examples { three_rooms }
import ./house { Place }
import ./piece { Pose }
import ./visitor { frame_showing, open_flying, open_stopped, route, shows }

with test_tabs

test "a frame can contain the room that it hangs in" {
  tab = open_stopped()
  tab.click(frame_showing("Parlor"))
  tab.click("Show Study")
  tab.type("Size", "50")
  tab.type("Turn", "-20")
  expect route(tab) == ["Study → Study", "Each lap shrinks 2.0× and turns 20° counterclockwise."]
  expect tab.texts(css(".settings .reading")) == ["50%", "-20°"]
  expect tab.is_visible("The zoom flies through this frame, so it stays in front.")
}

test "the page says when no frames lead back, and flies again once one does" {
  tab = open_flying()
  tab.click(frame_showing("Parlor"))
  tab.click("Remove piece")
  expect route(tab)[0] == "No frames lead back to Study." and tab.is_disabled("Play")
  tab.press("k")
  wait(1s)
  var house = three_rooms()
  house.remove_piece(Place { room: 0, piece: 8 })
  expect shows(tab, "The endless zoom", house, :room(0))

  tab.click("Add frame")
  expect route(tab)[0] == "Study → Study" and tab.is_enabled("Pause")
}

test "a second way back is taken only when it's asked for" {
  tab = open_stopped()
  tab.click("Add frame")
  expect route(tab)[0] == "Study → Parlor → Attic → Study"
  tab.click("Fly through this one")
  expect route(tab) == ["Study → Study", "Each lap shrinks 4.2× and doesn't turn."]
  expect tab.is_visible("The zoom flies through this frame, so it stays in front.")
}

test "a frame that shrinks to fit as it turns is as large as before when it's turned back" {
  tab = open_stopped()
  tab.resize(880, 800)
  tab.click(frame_showing("Parlor"))
  tab.type("Size", "80")
  slider = tab.bounding_box("Turn")
  tab.point_at("Turn", slider.width / 2.0, slider.height / 2.0)
  tab.pointer_down()
  tab.point_at("Turn", slider.width * 0.62, slider.height / 2.0)
  expect tab.value("Size") != "80"
  tab.point_at("Turn", slider.width + 5.0, slider.height / 2.0)
  tab.pointer_up()
  expect tab.texts(css(".settings .reading")) == ["80%", "180°"]
}

test "a piece stays selected as it's sent back, restyled and resized" {
  tab = open_stopped()
  tab.click(role(:button, "Bookcase"))
  tab.click("Send to back")
  tab.click("Restyle")
  tab.type("Size", "70")
  var house = three_rooms()
  bookcase = house.rooms[0].pieces[2]
  house.reorder(Place { room: 0, piece: 2 }, 0)
  house.replace_piece(Place { room: 0, piece: 0 }, bookcase.styled(2)
    .posed(Pose { ..bookcase.pose, size: 70 }))
  expect shows(tab, "The open room", house, :room(0))
}

test "a frame that leads back by way of an earlier room isn't said to have no way back" {
  tab = open_stopped()
  tab.click(role(:tab, "Attic"))
  tab.click(frame_showing("Parlor"))
  expect tab.texts(css(".note"))
    == ["This frame leads back to Study, but the zoom would pass a room twice."]
}

test "a frame's note says if the zoom misses its room, or if it has no way back" {
  tab = open_stopped()
  tab.click("New room")
  tab.click("Add frame")
  expect tab.texts(css(".note")) == ["The zoom from Study doesn't come through this room."]
  tab.click("Show Kitchen")
  tab.click(role(:tab, "Study"))
  tab.click("Add frame")
  tab.click("Show Kitchen")
  expect tab.texts(css(".note")) == ["This frame is no step on a way back to Study."]
  expect route(tab)[0] == "Study → Parlor → Attic → Study"
}

import test_tabs { css, role, wait }
import ./examples { Example }
import ./house { Place }
import ./piece { Pose }
import ./visitor { cat, counter, kept_design, open_stopped, tab_to }

with test_tabs

test "the bookcase's size can be reached with the keyboard" {
  tab = open_stopped()
  tab_to(tab, role(:button, "Bookcase"))
  tab.press("enter")
  tab_to(tab, "Size")
  expect tab.texts(css(".settings h2")) == ["Bookcase"]
}

test "the keyboard alone can move, restyle, resize and turn each piece of a room" {
  set_time_limit(120s)
  place = Place { room: 0, piece: each(0..9) }
  tab = open_stopped()
  tab_to(tab, css(".target:nth-of-type({place.piece + 1})"))
  tab.press("right")
  tab.press("enter")
  for (control, key) in [("Restyle", "enter"), ("Size", "left"), ("Turn", "right")] {
    tab_to(tab, control)
    tab.press(key)
  }

  var design = Example.three_rooms.design()
  piece = design.house.rooms[0].pieces[place.piece]
  pose = Pose { ..piece.pose, x: piece.pose.x + 2, size: piece.pose.size - 1, turn: 1 }
  design.house.replace_piece(place, piece.styled(piece.style + 1).posed(pose))
  expect kept_design(tab) == design
}

test "Undo takes back the last 200 presses of an arrow key, and no more" {
  set_time_limit(300s)
  tab = open_stopped()
  tab.click(cat)
  for _ in 0..201 { tab.press("right") }
  expect tab.attribute(cat, "transform") == "translate(292 226) rotate(0)"
  for _ in 0..199 { tab.press("ctrl+z") }
  expect tab.is_enabled("Undo")
  tab.click("Undo")
  expect tab.is_disabled("Undo")
    and tab.attribute(cat, "transform") == "translate(-108 226) rotate(0)"
}

test "Backspace removes the selected piece, and K starts and stops the zoom" {
  tab = open_stopped()
  tab.click(cat)
  tab.press("backspace")
  var without_cat = Example.three_rooms.design()
  without_cat.house.remove_piece(Place { room: 0, piece: 7 })
  expect kept_design(tab) == without_cat and tab.count(cat) == 0 and tab.count(css(".target")) == 8
  tab.click("Undo")
  expect kept_design(tab) == Example.three_rooms.design() and tab.count(cat) == 1
  expect tab.is_disabled("Undo") and counter(tab) == "1 / 540"

  tab.press("k")
  expect tab.is_visible("Pause")
  wait(1s)
  tab.press("k")
  stopped = counter(tab)
  wait(1s)
  expect tab.is_visible("Play") and stopped != "1 / 540" and counter(tab) == stopped
}

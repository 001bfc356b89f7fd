import test_tabs { css, role }
import ./examples { Example }
import ./house { Place }
import ./piece { Pose }
import ./visitor { kept_design, open_stopped, tab_to }

with test_tabs

test "the bookcase's size can be reached with the keyboard" {
  tab = open_stopped()
  tab_to(tab, role(:button, "Bookcase"))
  tab.press("enter")
  tab_to(tab, "Size")
  expect tab.texts(css(".settings h2")) == ["Bookcase"]
}

test "the keyboard alone can move, restyle, resize and turn each piece of a room" {
  set_time_limit(120s)
  place = Place { room: 0, piece: each(0..9) }
  tab = open_stopped()
  tab_to(tab, css(".target:nth-of-type({place.piece + 1})"))
  tab.press("right")
  tab.press("enter")
  for (control, key) in [("Restyle", "enter"), ("Size", "left"), ("Turn", "right")] {
    tab_to(tab, control)
    tab.press(key)
  }

  var design = Example.three_rooms.design()
  piece = design.house.rooms[0].pieces[place.piece]
  pose = Pose { ..piece.pose, x: piece.pose.x + 2, size: piece.pose.size - 1, turn: 1 }
  design.house.replace_piece(place, piece.styled(piece.style + 1).posed(pose))
  expect kept_design(tab) == design
}

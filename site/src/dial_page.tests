import test_tabs { wait }
import ./examples { three_rooms }
import ./visitor { dial, open_flying, open_stopped, zoom_shows }

with test_tabs

test "the picture bends as the dial turns, and settles on a whole twist" {
  tab = open_flying()
  tab.click("Pause")
  tab.point_at(dial, 0.0, -25.0)
  tab.pointer_down()
  tab.point_at(dial, 25.0, 0.0)
  wait(2s)
  expect not zoom_shows(tab, three_rooms(), 0) and not zoom_shows(tab, three_rooms(), 0, twist: 2.0)
  tab.pointer_up()
  wait(2s)
  expect zoom_shows(tab, three_rooms(), 0, twist: 2.0)
  expect tab.attribute(dial, "aria-valuetext") == "2 spirals to the right"
}

test "the arrow keys turn the dial as far as its stop" {
  tab = open_stopped()
  for _ in 0..5 { tab.press_in(dial, "left") }
  expect zoom_shows(tab, three_rooms(), 0, twist: -3.0)
}

test "an interrupted turn leaves the twist as it was" {
  tab = open_stopped()
  tab.finger_down(dial, 20.0, -20.0)
  tab.cancel_touch()
  tab.point_at(dial, -25.0, 0.0)
  expect tab.attribute(dial, "aria-valuetext") == "No twist" and zoom_shows(tab, three_rooms(), 0)
}

test "Home and End turn the dial to its stops, unless there's no loop" {
  tab = open_stopped()
  tab.press_in(dial, "home")
  expect tab.attribute(dial, "aria-valuetext") == "3 spirals to the left"
  tab.press_in(dial, "end")
  expect tab.attribute(dial, "aria-valuetext") == "3 spirals to the right"

  tab.click("Start from")
  tab.click("An empty room")
  tab.click("Replace them")
  tab.press_in(dial, "end")
  expect tab.is_focused(dial) and tab.attribute(dial, "aria-valuetext") == "No twist"
}

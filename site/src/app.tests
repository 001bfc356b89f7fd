import test_tabs { css, role, wait }
import ./examples { three_rooms }
import ./visitor { counter, open_flying, open_stopped, route, zoom_shows }

with test_tabs

test "the page opens in flight, and says where it goes" {
  tab = open_flying()
  expect tab.is_visible("Pause")

  // The frames' sizes are 40%, 39% and 38%, and their turns are 0°, -7° and 12°.
  expect route(tab)
    == ["Study → Parlor → Attic → Study", "Each lap shrinks 16.9× and turns 5° clockwise."]
}

test "choosing a moment stops the zoom there" {
  tab = open_flying()
  tab.type("Moment", "200")
  expect zoom_shows(tab, three_rooms(), 200) and not zoom_shows(tab, three_rooms(), 201)
  expect tab.is_visible("Play") and counter(tab) == "201 / 540"
}

test "a lap takes as long as it's set to, and then begins again" {
  tab = open_stopped()
  tab.type("Moment", "270")
  tab.type("Lap", "2")
  expect counter(tab) == "61 / 120"
  tab.click("Play")
  wait(300ms)
  began = tab.value("Moment").to_int() else panic("it's a number")
  wait(1500ms)
  expect tab.value("Moment").to_int() == began + 90 - 120
  tab.click("Pause")
  stopped = tab.value("Moment")
  wait(1s)
  expect tab.value("Moment") == stopped
}

test "the picture takes the shape that's chosen" {
  tab = open_stopped()
  tab.type("Picture shape", "Square")
  expect zoom_shows(tab, three_rooms(), 0)
  box = tab.bounding_box(role(:img, "The endless zoom"))
  expect box.width == box.height
}

test "the moment after the last is the first" {
  tab = open_stopped()
  tab.press("j")
  expect counter(tab) == "540 / 540" and zoom_shows(tab, three_rooms(), 539)
  tab.press("l")
  expect counter(tab) == "1 / 540" and zoom_shows(tab, three_rooms(), 0)
}

test "the page and its help fit a phone" {
  tab = open_stopped()
  tab.resize(340, 700)
  tab.type("Name", "W".repeat(20))
  tab.click("Add frame")
  tab.click("Help")
  expect tab.is_visible("Play or pause")
  expect not tab.overflows_horizontally(css("html, .workshop"))
}

test "clicking about at random breaks nothing" {
  set_time_limit(180s)
  open_stopped().run_random_steps(80)
}

test "moving the divider left gives the workshop more room" {
  tab = open_stopped()
  before = tab.bounding_box(css(".workshop")).width
  tab.press_in(css(".divider"), "left")
  expect tab.bounding_box(css(".workshop")).width == before + 16.0
}

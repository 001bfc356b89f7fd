import test_tabs { BrowserTab, role, wait }
import ./examples { three_rooms }
import ./picture { Instant }
import ./visitor { counter, open_stopped, shows }

with test_tabs

fn is_at(tab: BrowserTab, frame: Int, ticks_per_lap: Int) -> Bool {
  instant = Instant { tick: frame - 1, ticks_per_lap, twist: 0.0 }
  counter(tab) == "{frame} / {ticks_per_lap}"
    and tab.value("Moment") == "{frame - 1}"
    and tab.attribute("Moment", "max") == "{ticks_per_lap - 1}"
    and shows(tab, "The endless zoom", three_rooms(), :zoom(instant))
}

test "a change of rate moves to the last frame at or before the present moment" {
  set_time_limit(120s)
  tab = open_stopped()
  for (rate, frame, count) in [(24, 109, 216), (25, 113, 225), (30, 136, 270), (50, 226, 450)] {
    tab.type("Frame rate", "60 fps")
    tab.type("Moment", "270")
    expect counter(tab) == "271 / 540"
    tab.type("Frame rate", "{rate} fps")
    expect is_at(tab, frame, count)
  }
}

test "Undo takes back a rate, and goes on from the frame that was showing" {
  tab = open_stopped()
  tab.type("Moment", "270")
  tab.type("Frame rate", "25 fps")
  tab.click("Undo")

  // 112/225 of the lap is 268.8/540.
  expect tab.value("Frame rate") == "60" and is_at(tab, 269, 540)
}

test "a zoom that's paused between two frames is at the one that it shows" {
  tab = open_stopped()
  tab.type("Frame rate", "25 fps")
  tab.click("Play")
  wait(1100ms)
  tab.click("Pause")

  // It has flown for 1.1 s, which is 27.5 frames. 27/225 of the lap is 64.8/540.
  expect counter(tab) == "28 / 225"
  tab.type("Frame rate", "60 fps")
  expect is_at(tab, 65, 540)
}

test "the step keys and Save go by the rate, which outlasts a reload" {
  tab = open_stopped()
  tab.type("Frame rate", "25 fps")
  tab.reload()
  expect tab.value("Frame rate") == "25"
  tab.press("j")
  expect is_at(tab, 225, 225)
  tab.press("l")
  expect is_at(tab, 1, 225)
  tab.type("Moment", "100")
  tab.click("Save")
  instant = Instant { tick: 100, ticks_per_lap: 225, twist: 0.0 }
  expect shows(tab, "This moment", three_rooms(), :zoom(instant))
}

test "work that was kept before there were rates opens as it was, at 60, without blur" {
  tab = open_stopped()
  house = `{"rooms":[{"name":"Den","theme":"rose","pieces":[]}],"start":0}`
  kept = `{"house":` + house + `,"twist":1,"seconds":5,"format":"wide"}`
  tab.store(each(:unsent, :local), "design", kept)
  tab.reload()
  expect tab.texts(role(:tab)) == ["Den"] and tab.value("Picture shape") == "wide"
  expect tab.value("Frame rate") == "60" and counter(tab) == "1 / 300"
  tab.click("Add frame")
  tab.click("Save")
  expect not tab.is_checked("Motion blur")
}

test "the rate leaves room for the Lap slider in a narrow window" {
  expect open_stopped().bounding_box("Lap").width >= 70.0
}

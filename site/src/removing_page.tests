import test_tabs { BrowserTab, css, role, wait }
import ./examples { Example, three_rooms }
import ./visitor { cat, kept_design, open_stopped, remove_room, route, zoom_shows }

with test_tabs

fn rooms(tab: BrowserTab) -> List<Text> { tab.texts(css("[role=tab]")) }

fn is_untouched(tab: BrowserTab) -> Bool {
  rooms(tab) == ["Study", "Parlor", "Attic"] and kept_design(tab) is none
}

test "a second press on the spot where Done was removes no room" {
  tab = open_stopped()
  tab.click(cat)
  tab.hover("Done")
  for _ in 0..2 {
    tab.pointer_down()
    tab.pointer_up()
    wait(700ms)
  }

  expect is_untouched(tab) and tab.is_visible("Remove “Study”?")
}

test "a double click on Remove room, and then Escape, removes no room" {
  tab = open_stopped()
  tab.double_click("Remove room")
  tab.press("escape")
  expect is_untouched(tab) and tab.count(css("dialog")) == 0
}

test "Remove room asks by name, and agreeing removes that room as one step of Undo" {
  tab = open_stopped()
  tab.click(role(:tab, "Attic"))
  tab.click("Remove room")
  expect is_untouched(tab) and tab.is_visible("Remove “Attic”?")
  tab.click("Remove it")
  expect rooms(tab) == ["Study", "Parlor"] and route(tab)[0] == "No frames lead back to Study."
  tab.click("Undo")
  expect kept_design(tab) == Example.three_rooms.design() and tab.is_disabled("Undo")
  expect route(tab)[0] == "Study → Parlor → Attic → Study" and zoom_shows(tab, three_rooms(), 0)
}

test "the answer that has the focus keeps the room, and so does Escape" {
  tab = open_stopped()
  for key in ["enter", "escape"] {
    tab.press_in("Remove room", "enter")
    expect tab.is_focused("Keep it")
    wait(1s)
    tab.press(key)
    expect is_untouched(tab) and tab.is_disabled("Undo") and tab.is_focused("Remove room")
  }
}

test "agreeing removes no other room, whatever another tab has done meanwhile" {
  set_time_limit(120s)
  (change, left) = each(
    ("adds a cat to the Study", "Study Attic"),
    ("removes the Study", "Parlor Attic"),
    ("removes the Parlor", "Study Attic"),
    ("starts afresh", "Sunroom"),
    ("adds a room and removes the Study", "Parlor Attic Kitchen"),
  )
  (first, second) = (open_stopped(), open_stopped())
  first.click(role(:tab, "Parlor"))
  first.click("Remove room")
  match change {
    "adds a cat to the Study" => second.click("Add cat")
    "removes the Study" => remove_room(second)
    "removes the Parlor" => {
      second.click(role(:tab, "Parlor"))
      remove_room(second)
    }
    "starts afresh" => {
      second.click("Start from")
      second.click("An empty room")
    }
    else => {
      second.click("New room")
      second.click(role(:tab, "Study"))
      remove_room(second)
    }
  }

  first.click("Remove it")
  expect rooms(first).join(" ") == left and rooms(second).join(" ") == left
  expect first.is_visible("The rooms changed while you were deciding, so none was removed.")
    == (change != "adds a cat to the Study")
}

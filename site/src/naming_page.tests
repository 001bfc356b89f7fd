// A page test can't compose a word, so that's in test/composing.py.
import json
import test_tabs { role }
import ./design { Design }
import ./examples { Example }
import ./visitor { kept_design, open_stopped, save_and_reopen }

with test_tabs

const warning = "Your saved rooms couldn't be read, so here is an example."

// "Three rooms" as it's saved, with another name for the Study.
fn saved_with(name: Str) -> Text {
  json.encode(Example.three_rooms.design()).replace(`"Study"`, json.quote(name))
}

fn design_with(name: Str) -> Design { json.decode<Design>(saved_with(name)) }

test "work that's kept with a longer name loads with that name cut, and loses nothing else" {
  set_time_limit(120s)
  tab = open_stopped()
  tab.store(each(:unsent, :local), "design", saved_with("Grandmother's workroom"))
  tab.reload()
  expect tab.texts(role(:tab)) == ["Grandmother's workro", "Parlor", "Attic"]
  expect not tab.is_visible(warning)
  tab.click("Save")
  save_and_reopen(tab)
  expect kept_design(tab) == design_with("Grandmother's workro")
}

test "a name that's pasted is never cut through an emoji" {
  set_time_limit(120s)
  tab = open_stopped()
  for (letters, emoji) in [(19, "🐈"), (18, "🇫🇷"), (17, "👍🏽"), (15, "👨‍👩‍👧")] {
    tab.type("Name", "a".repeat(letters))
    tab.paste("Name", emoji)
    expect tab.value("Name") == "a".repeat(letters)
    expect kept_design(tab) == design_with("a".repeat(letters))
  }
}

test "typing in the middle of a name stops at 20 characters, and leaves its end alone" {
  tab = open_stopped()
  tab.type("Name", "Grandmother's room")
  for _ in 0..4 { tab.press("left") }
  for key in ["b", "o", "x"] { tab.press(key) }
  expect tab.value("Name") == "Grandmother's boroom"
  tab.click("Undo")
  expect tab.value("Name") == "Study" and tab.is_disabled("Undo")
}

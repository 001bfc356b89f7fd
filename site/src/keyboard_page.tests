import test_tabs { BrowserTab, css, role }
import ./visitor { open_stopped }

with test_tabs

fn tab_to(tab: BrowserTab, target: Str) {
  for _ in 0..60 {
    if tab.is_focused(target) { break }
    tab.press("tab")
  }

  expect tab.is_focused(target)
}

test "the bookcase's size can be reached with the keyboard" {
  tab = open_stopped()
  tab_to(tab, role(:button, "Bookcase"))
  tab.press("enter")
  tab_to(tab, "Size")
  expect tab.texts(css(".settings h2")) == ["Bookcase"]
}

import test_tabs { open_tab, role, wait }

test "the zoom begins in the green study" with test_tabs {
  tab = open_tab("/")
  wait(50ms)
  wall = tab.color_at(role(:img, "The endless zoom"), 400.0, 45.0)
  expect wall.a == 255 and wall.g > 2 * wall.r
}

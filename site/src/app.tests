import test_tabs { open_tab, role }

test "the page shows the astronaut" with test_tabs {
  expect open_tab("/").is_visible(role(:img, "An astronaut adrift"))
}

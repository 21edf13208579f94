import test_tabs { open_tab, role }

test "the chef has a dark moustache, and is on a blue plate" with test_tabs {
  tab = open_tab("/")
  expect tab.color_at(role(:img, "Chef"), 280.0, 386.0).r < 100
  expect tab.color_at(role(:img, "Chef"), 100.0, 310.0).b > 130
}

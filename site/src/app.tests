import test_tabs { TabStorageArea, open_tab }
import ./helpers { paper, shade_at }

with test_tabs

test "the drawing's keys do nothing on other screens" {
  tab = open_tab("/")
  tab.click("Cat")
  tab.click("Cook")
  tab.press("ctrl+z")
  tab.click("Draw")
  expect tab.is_disabled("Redo")
}

test "saved data that breaks the rules gives way to the defaults" {
  tab = open_tab("/")
  for area in [TabStorageArea.local, :unsent] {
    tab.store(area, "drawing", `{"strokes":[{"shade":"dark","points":[]}]}`)
    tab.store(area, "settings", `{"heat":{"pale_bar":9,"dark_bar":2}}`)
  }

  tab.reload()
  expect shade_at(tab, paper, -18, 2) == "dark" and tab.is_visible("Cut-out")
}

test "clicking about at random breaks nothing" {
  set_time_limit(120s)
  tab = open_tab("/")
  tab.set_frame_rate(2)
  tab.run_random_steps(60)
}

import test_tabs { TabStorageArea, css, open_tab }
import ./helpers { paper, shade_at }

with test_tabs

test "a phone fits each screen, and each button that leads on shows the next one from its top" {
  tab = open_tab("/")
  tab.resize(360, 640)
  for button in [
    "Watch it cook",
    "Take it to the stove",
    "Check yours with a test strip.",
    "Time a test strip",
  ] {
    expect not tab.overflows_horizontally(css("html"))
    tab.click(button)
    expect tab.bounding_box(css("canvas")).y >= 0.0
  }

  stop = tab.bounding_box("Stop")
  expect stop.y + stop.height <= 640.0 and not tab.overflows_horizontally(css("html"))
}

test "the drawing's keys do nothing on other screens" {
  tab = open_tab("/")
  tab.click("Cat")
  tab.click("Cook")
  tab.press("ctrl+z")
  tab.click("Draw")
  expect tab.is_disabled("Redo")
}

test "saved data that breaks the rules gives way to the defaults" {
  tab = open_tab("/")
  for area in [TabStorageArea.local, :unsent] {
    tab.store(area, "drawing", `{"strokes":[{"shade":"dark","points":[]}]}`)
    tab.store(area, "settings", `{"heat":{"pale_bar":9,"dark_bar":2}}`)
  }

  tab.reload()
  expect shade_at(tab, paper, -18, 2) == "dark" and tab.is_visible("Cut-out")
}

test "clicking about at random breaks nothing" {
  set_time_limit(120s)
  tab = open_tab("/")
  tab.set_frame_rate(2)
  tab.run_random_steps(60)
}

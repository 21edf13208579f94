import test_tabs { TabStorageArea, css, open_tab, wait }
import ./helpers { FakeSpeaker, calls, figures, paper, plate, said, said_around, shade_at }
import ./state/speaker { Speaker }

with test_tabs

test "the README's example takes the chef from the first screen to the flip"
    with Speaker = FakeSpeaker {} {
  set_time_limit(240s)
  tab = open_tab("/")
  expect figures(tab) == ["5:02", "22", "0"]
  tab.click("Watch it cook")
  expect tab.texts(css("li")).filter(step => not step.contains("Wait")) == [
    "0:00 Pour the dark strokes 9 pours",
    "1:26 Pour the brown strokes 6 pours",
    "2:34 Pour the golden strokes 6 pours",
    "3:38 Flood the backing 1 pour",
    "5:02 Flip!",
  ]

  tab.click("Take it to the stove")
  tab.click("Start the timer")
  expect said_around(tab, 5s) == ("Get ready, 0:01", "Pour the dark strokes, 1 of 9")
  wait(301s)
  expect said(tab) == "Wait, 0:01"
  wait(1s)
  expect said(tab) == "Flip!, 0:45" and shade_at(tab, plate, -18, 2) == "dark"
  expect calls() == List.filled(22, Text("go")) + ["flip"]
}

test "the drawing's keys do nothing on other screens" {
  tab = open_tab("/")
  tab.click("Cat")
  tab.click("Cook")
  tab.press("ctrl+z")
  tab.click("Draw")
  expect tab.is_disabled("Redo")
}

test "saved data that breaks the rules gives way to the defaults" {
  tab = open_tab("/")
  for area in [TabStorageArea.local, :unsent] {
    tab.store(area, "drawing", `{"strokes":[{"shade":"dark","points":[]}]}`)
    tab.store(area, "settings", `{"heat":{"pale_bar":9,"dark_bar":2}}`)
  }

  tab.reload()
  expect shade_at(tab, paper, -18, 2) == "dark" and tab.is_visible("Cut-out")
}

test "clicking about at random breaks nothing" {
  set_time_limit(120s)
  tab = open_tab("/")
  tab.set_frame_rate(2)
  tab.run_random_steps(60)
}

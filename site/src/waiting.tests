// Wait for me. Times in comments are from the first call, which is 5 seconds after Start.
import test_tabs { BrowserTab, css, open_tab, wait }
import ./helpers {
  FakeJumps, FakeSpeaker, calls, draw, green_at, mark_at, open_blank_page, open_two_lines, plate,
  said, shade_at, sleep_for, start_waiting, warning,
}
import ./state/speaker { Speaker }
import ./state/wall_clock { Jumps }

with test_tabs, Speaker = FakeSpeaker {}, Jumps = FakeJumps {}

const pour_dark = "Pour the dark strokes, 1 of 1"
const pour_golden = "Pour the golden strokes, 1 of 1"

fn outlook(tab: BrowserTab) -> List<Text> { tab.texts(css(".outlook span")) }

// What the guide says a hundredth of a second before `time` from now, and then at that time.
fn said_around(tab: BrowserTab, time: Duration) -> (Text, Text) {
  wait(time - 10ms)
  before = said(tab)
  wait(10ms)
  (before, said(tab))
}

fn press_after(tab: BrowserTab, time: Duration) {
  wait(time)
  tab.click("Poured")
}

test "a press does nothing in a pour's first 0.4 seconds or between pours, and may beat the ring" {
  set_time_limit(120s)
  tab = start_waiting(open_two_lines())
  press_after(tab, 200ms)
  expect said(tab) == pour_dark
  press_after(tab, 800ms)
  expect said(tab) == "Wait, 2:20" and mark_at(tab, -40, 50) == "poured"
  press_after(tab, 300ms)
  expect said_around(tab, 139_200ms) == ("Wait, 0:01", pour_golden)  // 140.5
  press_after(tab, 1s)
  expect said_around(tab, 130s) == ("Wait, 0:01", "Flip!, 0:45")  // 271.5
  expect calls() == ["go", "go", "flip"] and tab.is_focused("Finish")
}

test "the lag follows the median of the finished pours, and moves the rest" {
  set_time_limit(120s)
  blank = open_blank_page()
  blank.click("Lace")
  draw(blank, "Dark", [(40, -62), (40, 63)])
  draw(blank, "Dark", [(-62, 0), (63, 0)])
  draw(blank, "Golden", [(40, 30), (65, 30)])
  draw(blank, "Golden", [(40, -30), (65, -30)])
  tab = start_waiting(blank)

  press_after(tab, 5500ms)
  wait(1490ms)
  expect calls() == ["go"]
  wait(10ms)
  expect calls() == ["go", "go"] and said(tab) == "Pour the dark strokes, 2 of 2"  // 7
  press_after(tab, 3500ms)
  expect said_around(tab, 135_500ms) == ("Wait, 0:01", "Pour the golden strokes, 1 of 2")  // 146
  press_after(tab, 4500ms)
  expect outlook(tab) == ["Next: wait, then flip!", "Flip in 2:15"]  // 285.5
  wait(1490ms)
  expect calls().size == 3
  wait(10ms)
  expect calls().size == 4 and said(tab) == "Pour the golden strokes, 2 of 2"  // 152
  press_after(tab, 2s)
  expect said_around(tab, 130s) == ("Wait, 0:01", "Flip!, 0:45")  // 284
}

test "a pour that's left unpressed brings warnings, and goes down evenly on the plate" {
  set_time_limit(120s)
  tab = start_waiting(open_two_lines())
  press_after(tab, 3s)
  expect said_around(tab, 139s) == ("Wait, 0:01", pour_golden)  // 142
  wait(68s)
  expect warning(tab) == ""  // 210
  wait(4s)
  expect warning(tab) == "Cooking too far: golden"  // 214
  wait(63s)
  expect warning(tab) == "Cooking too far: dark and golden" and said(tab) == pour_golden  // 277
  press_after(tab, 3s)
  expect said_around(tab, 130s) == ("Wait, 0:01", "Flip!, 0:45")  // 410
  wait(45s)
  expect said(tab) == "Done, 0:00" and warning(tab) == "Cooking too far: dark and golden"
  expect [50, 63].map(x => shade_at(tab, plate, x, 0)) == ["brown", "golden"]
}

test "paused time counts toward nothing, and a press in a pause does nothing" {
  set_time_limit(120s)
  tab = start_waiting(open_two_lines())
  wait(1s)
  tab.click("Pause")
  press_after(tab, 30s)
  wait(30s)
  tab.click("Resume")
  expect said(tab) == pour_dark and tab.is_focused("Poured")
  press_after(tab, 2s)
  expect said_around(tab, 139s) == ("Wait, 0:01", pour_golden)  // 202
  press_after(tab, 1s)
  expect said_around(tab, 130s) == ("Wait, 0:01", "Flip!, 0:45")  // 333

  // A minute more would have taken ten from the dark line's green.
  real = green_at(tab, 40, 30)
  tab.click("Finish")
  tab.click("Draw")
  expect (real - green_at(tab, 40, 30)).abs() <= 1
}

test "a late flip is called at once, and browns the pancake" {
  tab = start_waiting(open_two_lines())
  press_after(tab, 3s)
  sleep_for(139s)
  press_after(tab, 1s)
  sleep_for(205s)
  expect said(tab) == "Flip!, 0:45" and warning(tab) == "Cooking too far: golden"
  expect shade_at(tab, plate, 55, 0) == "brown"
}

test "the choice is saved, a running timer keeps its own, and it changes no plan or strip" {
  tab = open_two_lines()
  tab.click("Cook")
  figures = tab.texts(css(".figures dd"))
  expect tab.texts(css(".segmented [aria-pressed=true]")) == ["Keep time"]
  tab.click("Wait for me")
  tab.reload()
  tab.click("Cook")
  expect tab.texts(css(".segmented [aria-pressed=true]")) == ["Wait for me"]
  expect tab.texts(css(".figures dd")) == figures
  tab.click("Start the timer")

  strip = open_tab("/")
  strip.click("Test strip")
  strip.click("Time a test strip")
  other = open_tab("/")
  other.click("Cook")
  other.click("Keep time")
  other.click("Start the timer")
  tab.reload()
  wait(10s)
  expect [tab, strip, other].map(it => it.is_visible("Poured")) == [true, false, false]
  expect [tab, strip, other].map(said) == [pour_dark, "Wait, 0:25", "Wait, 2:17"]
}

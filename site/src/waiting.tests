// Wait for me. Times in comments are from the first call, which is 5 seconds after Start.
import random
import test_tabs { BrowserTab, css, open_tab, wait }
import ./helpers {
  FakeJumps, FakeSpeaker, calls, chimes, draw, figures, glance_again, green_at, mark_at,
  open_backed_line, open_dark_cross, open_quick_lines, open_two_lines, outlook, pan, plate, plea,
  pour_dark, pour_golden, press_after, said, said_around, shade_at, sleep_for, start_strip,
  start_timer, start_waiting, warning,
}
import ./state/speaker { Speaker }
import ./state/wall_clock { Jumps }

with test_tabs, Speaker = FakeSpeaker {}, Jumps = FakeJumps {}

test "the guide waits for Enter or a touch on the pattern, and flips when both lines are cooked" {
  set_time_limit(240s)
  (pouring, cooking) = each((2s, 133_500ms), (15s, 130s))
  tab = start_waiting(open_two_lines())
  wait(10s)
  expect said(tab) == pour_dark
  expect outlook(tab) == ["Next: wait, then pour the golden strokes", "Flip in 4:30"]
  wait(500ms)
  tab.press("enter")
  expect said_around(tab, 134_500ms) == ("Wait, 0:01", pour_golden)  // 145
  expect tab.is_focused("Poured")
  wait(pouring)
  tab.tap(pan)
  expect tab.is_focused("Poured")
  expect said_around(tab, cooking) == ("Wait, 0:01", "Flip!, 0:45")  // 280.5 or 290
}

fn open_four_lines() -> BrowserTab {
  tab = open_dark_cross()
  draw(tab, "Golden", [(40, 30), (65, 30)])
  draw(tab, "Golden", [(40, -30), (65, -30)])
  tab
}

test "the lag follows the median of the finished pours, and moves the rest" {
  set_time_limit(240s)
  tab = start_waiting(open_four_lines())
  press_after(tab, 5500ms)
  wait(1490ms)
  expect calls() == ["go"]
  wait(10ms)
  expect calls() == ["go", "go"] and said(tab) == "Pour the dark strokes, 2 of 2"  // 7
  press_after(tab, 3500ms)
  expect said_around(tab, 135_500ms) == ("Wait, 0:01", "Pour the golden strokes, 1 of 2")  // 146
  press_after(tab, 4500ms)
  expect outlook(tab) == ["Next: wait, then flip!", "Flip in 2:15"]  // 285.5
  wait(1490ms)
  expect calls().size == 3
  wait(10ms)
  expect calls().size == 4 and said(tab) == "Pour the golden strokes, 2 of 2"  // 152
  press_after(tab, 2s)
  expect said_around(tab, 130s) == ("Wait, 0:01", "Flip!, 0:45")  // 284
}

test "a cook who's early is told to get ready for the next stroke of that shade, and not to wait" {
  set_time_limit(240s)
  tab = start_waiting(open_four_lines())
  press_after(tab, 4500ms)
  press_after(tab, 6s)
  wait(89_500ms)
  expect said(tab) == "Wait, 0:44" and tab.is_visible("Leave it to brown.")          // 100
  expect said_around(tab, 44s) == ("Wait, 0:01", "Pour the golden strokes, 1 of 2")  // 144
  before = chimes().size
  press_after(tab, 1s)
  wait(500ms)
  expect said(tab) == "Get ready, 0:03" and tab.is_visible("Hold the bottle over the ring.")
  expect said_around(tab, 2500ms) == ("Get ready, 0:01", "Pour the golden strokes, 2 of 2")  // 148
  expect chimes()[before..] == [:pip, :pip, :pip, :go]
}

test "a pour that's left unpressed brings warnings, and goes down evenly on the plate" {
  set_time_limit(240s)
  tab = start_waiting(open_two_lines())
  press_after(tab, 3s)
  expect said_around(tab, 139s) == ("Wait, 0:01", pour_golden)  // 142
  wait(68s)
  expect warning(tab) == ""  // 210
  wait(4s)
  expect warning(tab) == "Cooking too far: golden"  // 214
  wait(63s)
  expect warning(tab) == "Cooking too far: dark and golden" and said(tab) == pour_golden  // 277
  press_after(tab, 3s)
  expect said_around(tab, 130s) == ("Wait, 0:01", "Flip!, 0:45")  // 410
  wait(45s)
  expect said(tab) == "Done, 0:00" and warning(tab) == "Cooking too far: dark and golden"
  expect [50, 63].map(x => shade_at(tab, plate, x, 0)) == ["brown", "golden"]
}

// The dark line is pressed at 10 seconds, and this waits until 133.15.
fn call_a_golden_backing() -> BrowserTab {
  tab = start_waiting(open_backed_line("Golden"))
  press_after(tab, 10s)
  wait(123_050ms)
  expect said(tab) == "Wait, 0:01"
  wait(100ms)
  expect said(tab) == "Flood the backing, 1 of 1"
  tab
}

test "a golden backing has golden's time from its press" {
  set_time_limit(240s)
  tab = call_a_golden_backing()
  press_after(tab, 26_850ms)                                      // 160
  expect said_around(tab, 130s) == ("Wait, 0:01", "Flip!, 0:45")  // 290
  expect warning(tab) == "" and shade_at(tab, plate, 25, 0) == "golden"
}

test "a golden backing that's left unpressed is warned of as golden" {
  set_time_limit(240s)
  tab = call_a_golden_backing()
  wait(66_850ms)
  expect warning(tab) == ""  // 200
  wait(5s)
  expect warning(tab) == "Cooking too far: golden"  // 205
}

test "paused time counts toward nothing, and a press in a pause does nothing" {
  set_time_limit(240s)
  tab = start_waiting(open_two_lines())
  wait(1s)
  tab.click("Pause")
  press_after(tab, 30s)
  wait(30s)
  tab.click("Resume")
  expect said(tab) == pour_dark and tab.is_focused("Poured")
  press_after(tab, 2s)
  expect said_around(tab, 139s) == ("Wait, 0:01", pour_golden)  // 202
  press_after(tab, 1s)
  expect said_around(tab, 130s) == ("Wait, 0:01", "Flip!, 0:45")  // 333

  // A minute more would have taken ten from the dark line's green.
  real = green_at(tab, 40, 30)
  tab.click("Finish")
  tab.click("Draw")
  expect (real - green_at(tab, 40, 30)).abs() <= 1
}

test "a late flip is called at once, and browns the pancake" {
  set_time_limit(120s)
  tab = start_waiting(open_two_lines())
  press_after(tab, 3s)
  sleep_for(139s)
  press_after(tab, 1s)
  sleep_for(205s)
  expect said(tab) == "Flip!, 0:45" and warning(tab) == "Cooking too far: golden"
  expect shade_at(tab, plate, 55, 0) == "brown"
}

test "the choice is saved, a running timer keeps its own, and it changes no plan or strip" {
  set_time_limit(120s)
  tab = open_two_lines()
  tab.click("Cook")
  planned = figures(tab)
  expect tab.texts(css(".segmented [aria-pressed=true]")) == ["Keep time"]
  tab.click("Wait for me")
  tab.reload()
  tab.click("Cook")
  expect tab.texts(css(".segmented [aria-pressed=true]")) == ["Wait for me"]
  expect figures(tab) == planned
  tab.click("Start the timer")

  strip = start_strip(open_tab("/"))
  other = start_timer(open_tab("/"), guidance: "Keep time")
  tab.reload()
  wait(10s)
  expect [tab, strip, other].map(it => it.is_visible("Poured")) == [true, false, false]
  expect [tab, strip, other].map(said) == [pour_dark, "Wait, 0:25", "Wait, 2:17"]
}

test "a bar that's picked in another tab moves no call of a timer that waits" {
  set_time_limit(240s)
  tab = start_waiting(open_two_lines())
  press_after(tab, 3s)
  other = open_tab("/")
  other.click("Test strip")
  other.click("Dark bar 5")
  expect said_around(tab, 139s) == ("Wait, 0:01", pour_golden)  // 142
  press_after(tab, 1s)
  expect said_around(tab, 130s) == ("Wait, 0:01", "Flip!, 0:45")  // 273
}

test "a pour that fell due in a sleep is called on waking, and a touch for sound isn't a press" {
  set_time_limit(240s)
  tab = start_waiting(open_two_lines())
  press_after(tab, 3s)
  wait(12s)
  sleep_for(179_750ms)
  expect said(tab) == pour_golden and calls() == ["go", "go"]  // 195
  expect mark_at(tab, -62, 0) == "next"

  Speaker.is_allowed = false
  tab.reload()
  wait(2s)
  expect said(tab) == pour_golden and tab.is_visible(plea) and mark_at(tab, -55, 0) == "poured"
  tab.tap(pan)
  wait(3s)
  expect said(tab) == pour_golden and not tab.is_visible(plea)
  tab.tap(pan)                                                    // 200
  expect said_around(tab, 130s) == ("Wait, 0:01", "Flip!, 0:45")  // 330
  expect warning(tab) == "" and calls() == ["go", "go", "flip"]
}

test "whatever the clock does, Wait for me leaves a pour just at its press, and flips just in time" {
  set_time_limit(240s)
  tab = start_timer(open_quick_lines(), guidance: "Wait for me")
  var rng = random.new(each(0..4)), time = 0s, heard = List<Text>(), cooked_at = List<Duration>()
  while heard.size < 5 {
    time += glance_again(tab, edit rng)
    is_new = chimes().count(chime => chime is :go | :flip) > heard.size
    if is_new { heard.push(said(tab)) }
    expect heard.size <= cooked_at.size + 1
    expect (heard.size == 5) == (cooked_at.size == 4 and cooked_at.all(it => it <= time))
    if heard.size == cooked_at.size or heard.size == 5 { continue }
    expect said(tab) == heard[heard.size - 1]
    if is_new or rng.below(8) > 0 { continue }

    // This takes the press past the pour's first 0.4 seconds.
    wait(250ms)
    time += 250ms
    tab.click("Poured")
    cooked_at.push(time + [60s, 60s, 40s, 30s][cooked_at.size])
  }

  expect heard == [
    "Pour the dark strokes, 1 of 2",
    "Pour the dark strokes, 2 of 2",
    "Pour the golden strokes, 1 of 1",
    "Pour the pale strokes, 1 of 1",
    "Flip!, 0:45",
  ]
}

// Fingers on Poured and the pattern. Times in comments are from the first call.
import test_tabs { BrowserTab, wait }
import ../helpers {
  FakeJumps, FakeSpeaker, calls, draw, open_blank_page, open_two_lines, pan, pour_dark, pour_golden,
  said, said_around, sleep_for, start_waiting,
}
import ./speaker { Speaker }
import ./wall_clock { Jumps }

with test_tabs, Speaker = FakeSpeaker {}, Jumps = FakeJumps {}

// Each finger has its own place, near the target's middle.
fn place_on(tab: BrowserTab, target: Str, finger: Int) -> (F64, F64) {
  box = tab.bounding_box(target)
  (box.width / 2.0 + 20.0 * F64(finger - 2), box.height / 2.0)
}

fn land(tab: BrowserTab, target: Str, finger: Int = 1) {
  (x, y) = place_on(tab, target, finger)
  tab.finger_down(target, x, y, finger: finger)
}

fn slide(tab: BrowserTab, target: Str, down: F64, finger: Int = 1) {
  (x, y) = place_on(tab, target, finger)
  tab.finger_move(target, x, y + down, finger: finger)
}

test "a finger that slides, or two that tap together, finish the pour as they lift" {
  set_time_limit(120s)
  (from, to, down) =
    each(("Poured", "Poured", -40.0), (pan, pan, 40.0), ("Poured", "Pause", 0.0), (pan, "", 0.0))
  tab = start_waiting(open_two_lines())
  wait(2800ms)
  land(tab, from)
  if to == "" { land(tab, pan, finger: 2) } else { slide(tab, to, down) }
  wait(200ms)
  expect said(tab) == pour_dark
  tab.finger_up()
  if to == "" { tab.finger_up(finger: 2) }
  expect said(tab) == "Wait, 2:19" and tab.is_focused("Poured")
  sleep_for(136_750ms)
  expect said_around(tab, 2s) == ("Wait, 0:01", pour_golden)  // 142
}

test "a touch that the device interrupts isn't a press" {
  tab = start_waiting(open_two_lines())
  wait(2800ms)
  land(tab, "Poured")
  tab.cancel_touch()
  wait(1s)
  expect said(tab) == pour_dark
}

test "a finger that's still down from one pour doesn't finish the next" {
  set_time_limit(120s)
  tab = open_blank_page()
  tab.click("Lace")
  draw(tab, "Dark", [(40, -62), (40, 63)])
  draw(tab, "Dark", [(-62, 0), (63, 0)])
  _ = start_waiting(tab)
  wait(4s)
  land(tab, pan)
  land(tab, pan, finger: 2)
  wait(500ms)
  tab.finger_up()
  wait(1490ms)
  expect calls() == ["go"]
  wait(10ms)
  expect calls() == ["go", "go"]  // 6
  wait(2s)
  tab.finger_up(finger: 2)
  wait(1s)
  expect said(tab) == "Pour the dark strokes, 2 of 2"
  tab.tap(pan)  // 9
  expect said(tab) == "Wait, 4:30"
}

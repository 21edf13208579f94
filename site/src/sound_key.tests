// The key that's pressed for sound. Times in comments are from the first call.
import test_tabs { BrowserTab, wait }
import ./helpers {
  FakeJumps, FakeSpeaker, calls, open_two_lines, plea, pour_golden, press_after, said, said_around,
  sleep_for, start_cooking, start_waiting,
}
import ./state/speaker { Speaker }
import ./state/wall_clock { Jumps }

with test_tabs, Speaker = FakeSpeaker {}, Jumps = FakeJumps {}

fn reload_in_silence(tab: BrowserTab) {
  Speaker.is_allowed = false
  tab.reload()
  expect tab.is_visible(plea)
}

fn hold(tab: BrowserTab, key: Str, time: Duration) {
  tab.key_down(key)
  for _ in 0..time.ms() / 400 {
    wait(400ms)
    tab.key_repeat(key)
  }

  tab.key_up(key)
}

fn reload_at_25_seconds() -> BrowserTab {
  tab = start_cooking()
  wait(30s)
  reload_in_silence(tab)
  tab
}

test "after Space or Enter for sound, even held, the next pour and the flip are chimed on time" {
  set_time_limit(240s)
  (key, held) = each(("space", 0s), ("enter", 0s), ("enter", 2s))
  tab = reload_at_25_seconds()
  hold(tab, key, held)
  wait(2s - held)
  expect said(tab) == "Wait, 1:55" and not tab.is_visible(plea)
  expect said_around(tab, 115s) == ("Wait, 0:01", pour_golden)  // 142
  wait(530ms)
  sleep_for(120s)
  expect said_around(tab, 9750ms) == ("Wait, 0:01", "Flip!, 0:45")  // 272.5
  expect calls() == ["go", "go", "flip"]
}

test "a second Space pauses the timer, even if the browser stays silent" {
  tab = reload_at_25_seconds()
  Speaker.is_broken = each(false, true)
  tab.press("space")
  expect said(tab) == "Wait, 1:57" and tab.is_visible(plea) == Speaker.is_broken
  tab.press("space")
  expect said(tab) == "Paused, 1:57"
}

test "a tap on Pause pauses the timer, though it's the first touch for sound" {
  tab = reload_at_25_seconds()
  tab.tap("Pause")
  expect said(tab) == "Paused, 1:57" and not tab.is_visible(plea)
}

test "Space for sound leaves the flip counting down, and a second one finishes" {
  set_time_limit(120s)
  tab = start_waiting(open_two_lines())
  press_after(tab, 3s)
  sleep_for(138_750ms)
  press_after(tab, 1s)
  sleep_for(129_750ms)
  wait(2s)
  reload_in_silence(tab)  // 275
  tab.press("space")
  wait(1s)
  expect said(tab) == "Flip!, 0:42" and not tab.is_visible(plea)
  tab.press("space")
  expect tab.is_visible("Start the timer")
}

test "Enter for sound leaves the timer paused, and a second one resumes it" {
  set_time_limit(120s)
  tab = start_waiting(open_two_lines())
  press_after(tab, 3s)
  sleep_for(96_750ms)
  tab.click("Pause")  // 100
  reload_in_silence(tab)
  tab.press("enter")
  expect said(tab) == "Paused, 0:42" and not tab.is_visible(plea)
  tab.press("enter")
  expect said(tab) == "Wait, 0:42"
}

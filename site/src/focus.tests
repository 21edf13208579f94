// Where the focus goes after the guide's other buttons. Times in comments are from the first call.
import test_tabs { BrowserTab, wait }
import ./helpers {
  FakeJumps, FakeSpeaker, is_sound_on, open_two_lines, pour_dark, pour_golden, said, said_around,
  sleep_for, start_waiting,
}
import ./state/speaker { Speaker }
import ./state/wall_clock { Jumps }

with test_tabs, Speaker = FakeSpeaker {}, Jumps = FakeJumps {}

test "Enter finishes the pour after two clicks of Sound, or a Stop that's declined" {
  set_time_limit(120s)
  (first, second) = each(("Sound", "Sound"), ("Stop", "Keep cooking"), ("Stop", "escape"))
  tab = start_waiting(open_two_lines())
  tab.click(first)
  if second == "escape" { tab.press(second) } else { tab.click(second) }
  wait(3s)
  tab.press("enter")
  expect said(tab) == "Wait, 2:19" and is_sound_on(tab)
  sleep_for(136_750ms)
  expect said_around(tab, 2s) == ("Wait, 0:01", pour_golden)  // 142
}

test "after Pause and Sound, Enter resumes, and the guide is still muted" {
  tab = start_waiting(open_two_lines())
  tab.click("Pause")
  tab.click("Sound")
  tab.press("enter")
  expect said(tab) == pour_dark and not is_sound_on(tab)
}

// Where the focus goes after the guide's other buttons. Times in comments are from the first call.
import test_tabs { wait }
import ../helpers {
  FakeJumps, FakeSpeaker, Way, is_sound_on, open_two_lines, pan, pour_dark, pour_golden, said,
  said_around, sleep_for, start_waiting, work,
}
import ./speaker { Speaker }
import ./wall_clock { Jumps }

with test_tabs, Speaker = FakeSpeaker {}, Jumps = FakeJumps {}

test "Enter finishes the pour after two clicks of Sound, or a Stop that's declined" {
  set_time_limit(120s)
  (first, second) = each(("Sound", "Sound"), ("Stop", "Keep cooking"), ("Stop", "escape"))
  tab = start_waiting(open_two_lines())
  tab.click(first)
  if second == "escape" { tab.press(second) } else { tab.click(second) }
  wait(3s)
  tab.press("enter")
  expect said(tab) == "Wait, 2:19" and is_sound_on(tab)
  sleep_for(136_750ms)
  expect said_around(tab, 2s) == ("Wait, 0:01", pour_golden)  // 142
}

test "after Pause and Sound, Enter resumes, and the guide is still muted" {
  tab = start_waiting(open_two_lines())
  tab.click("Pause")
  tab.click("Sound")
  tab.press("enter")
  expect said(tab) == pour_dark and not is_sound_on(tab)
}

test "while paused, a click or a touch on the pattern gives the focus to Poured" {
  tab = start_waiting(open_two_lines())
  tab.click("Pause")
  expect tab.is_focused("Resume")
  work(tab, pan, each(Way.mouse, Way.finger))
  expect tab.is_focused("Poured") and tab.is_visible("Paused")
}

test "however Sound is used or Stop declined, Poured or Resume gets the focus, and isn't pressed" {
  set_time_limit(240s)
  tab = start_waiting(open_two_lines())
  wait(3s)
  state = each("pouring", "paused", "between pours")
  if state != "pouring" {
    tab.click(if state == "paused" { "Pause" } else { "Poured" })
  }

  (words, home) = (said(tab), if state == "paused" { "Resume" } else { "Poured" })

  // The keys are held, so they repeat after the focus has moved.
  ways: List<Way> = [:mouse, :finger, :screen_reader, :held_key("enter"), :held_key("space")]
  for way in ways {
    was_on = is_sound_on(tab)
    work(tab, "Sound", way)
    expect (way, said(tab), is_sound_on(tab), tab.is_focused(home))
      == (way, words, not was_on, true)
  }

  for way in ways + [:key("escape")] {
    tab.press_in("Stop", "space")
    work(tab, "Keep cooking", way)
    expect (way, said(tab), tab.is_focused(home)) == (way, words, true)
  }
}

test "Tab reaches every button, and under Keep time Sound keeps the focus" {
  tab = start_waiting(open_two_lines())
  tab.click("Sound")
  for button in ["Pause", "Stop", "Sound"] {
    tab.press("tab")
    expect tab.is_focused(button)
  }

  tab.click("Stop")
  tab.click("Stop it")
  tab.click("Keep time")
  tab.click("Start the timer")
  tab.click("Sound")
  expect tab.is_focused("Sound")
}

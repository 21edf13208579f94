// When the guide keeps the screen on.
import test_tabs { wait }
import ../helpers { FakeBacklight, FakeSpeaker, open_two_lines, start_timer }
import ./backlight { Backlight }
import ./speaker { Speaker }

with test_tabs, Speaker = FakeSpeaker {}, Backlight = FakeBacklight {}

test "the screen is kept on from the start, again when the tab comes back, and let go at Stop" {
  tab = start_timer(open_two_lines())
  expect Backlight.is_kept_on and Backlight.keep_on.calls.size == 1
  tab.hide()
  expect Backlight.keep_on.calls.size == 1
  tab.show()
  expect Backlight.is_kept_on and Backlight.keep_on.calls.size == 2
  tab.click("Stop")
  tab.click("Stop it")
  expect not Backlight.is_kept_on
}

test "the screen is let go for a pause, and kept on from Resume until the back is done" {
  set_time_limit(120s)
  tab = start_timer(open_two_lines())
  tab.click("Pause")
  expect not Backlight.is_kept_on
  tab.click("Resume")
  wait(322s)
  expect Backlight.is_kept_on
  wait(1s)
  expect not Backlight.is_kept_on
}

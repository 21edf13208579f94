import test_tabs { BrowserTab, wait }
import ../helpers { FakeBacklight, FakeSpeaker, chimes, start_cooking }
import ./backlight { Backlight }
import ./speaker { Speaker }

with test_tabs, Speaker = FakeSpeaker {}, Backlight = FakeBacklight {}

fn notes() -> List<F64> { Speaker.play_note.calls.map(call => call.args.pitch) }

test "the first six seconds have four notes: three pips and the call to pour" {
  _ = start_cooking()
  wait(6s)
  expect notes() == [660.0, 660.0, 660.0, 990.0]
}

test "no note is played while the browser keeps the page silent, nor saved up for later" {
  tab = start_cooking()
  Speaker.is_allowed = false
  wait(4500ms)
  tab.press("a")
  wait(1500ms)
  expect notes() == [990.0]
}

const plea = "Touch the screen or press a key for sound"

fn is_sound_on(tab: BrowserTab) -> Bool { tab.attribute("Sound", "aria-pressed") == "true" }

test "after a reload the guide says that it's silent, and one press of Sound brings it back" {
  set_time_limit(120s)
  tab = start_cooking()
  wait(20s)
  expect not tab.is_visible(plea)
  Speaker.is_allowed = false
  tab.reload()
  expect tab.is_visible(plea)

  tab.click("Sound")
  expect not tab.is_visible(plea) and is_sound_on(tab)
  wait(128s)
  expect chimes().count(chime => chime == :go) == 2
  tab.click("Sound")
  expect not tab.is_visible(plea) and not is_sound_on(tab)
}

test "the screen is kept on from the start, again when the tab comes back, and let go at Stop" {
  tab = start_cooking()
  expect Backlight.is_kept_on and Backlight.keep_on.calls.size == 1
  tab.hide()
  expect Backlight.keep_on.calls.size == 1
  tab.show()
  expect Backlight.is_kept_on and Backlight.keep_on.calls.size == 2
  tab.click("Stop")
  tab.click("Stop it")
  expect not Backlight.is_kept_on
}

test "the screen is let go for a pause, and kept on from Resume until the back is done" {
  set_time_limit(120s)
  tab = start_cooking()
  tab.click("Pause")
  expect not Backlight.is_kept_on
  tab.click("Resume")
  wait(322s)
  expect Backlight.is_kept_on
  wait(1s)
  expect not Backlight.is_kept_on
}

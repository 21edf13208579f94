import test_tabs { BrowserTab, role, wait }
import ../helpers {
  FakeBacklight, FakeSpeaker, Way, chimes, is_sound_on, open_two_lines, pan, plea, start_timer,
  work,
}
import ./backlight { Backlight }
import ./speaker { Speaker }

with test_tabs, Speaker = FakeSpeaker {}, Backlight = FakeBacklight {}

fn notes() -> List<F64> { Speaker.play_note.calls.map(call => call.args.pitch) }

test "the first six seconds have four notes: three pips and the call to pour" {
  _ = start_timer(open_two_lines())
  wait(6s)
  expect notes() == [660.0, 660.0, 660.0, 990.0]
}

test "no note is played while the browser keeps the page silent, nor saved up for later" {
  tab = start_timer(open_two_lines())
  Speaker.is_allowed = false
  wait(4500ms)
  tab.press("a")
  wait(1500ms)
  expect notes() == [990.0]
}

test "after a reload the guide says that it's silent, and one press of Sound brings it back" {
  set_time_limit(120s)
  tab = start_timer(open_two_lines())
  wait(20s)
  expect not tab.is_visible(plea)
  Speaker.is_allowed = false
  tab.reload()
  expect tab.is_visible(plea)

  tab.click("Sound")
  expect not tab.is_visible(plea) and is_sound_on(tab)
  wait(128s)
  expect chimes().count(chime => chime == :go) == 2
  tab.click("Sound")
  expect not tab.is_visible(plea) and not is_sound_on(tab)
}

// What the cook would take the sound to be, and what it is.
fn sound_of(tab: BrowserTab) -> Text {
  shown = if not is_sound_on(tab) { "off" } else if tab.is_visible(plea) { "silent" } else { "on" }
  "{shown}/{if Speaker.is_allowed { "on" } else { "silent" }}"
}

test "however the page is silenced, the guide says so until the first touch or key, and no longer" {
  set_time_limit(240s)
  tab = start_timer(open_two_lines())
  if each(false, true) { tab.click("Pause") }
  presses = ["Sound", pan, role(:timer)].flat_map(
    target => [Way.mouse, :finger].map(way => (Text(target), way))
  ) + ["a", "enter", "space"].map(name => (Text("Sound"), Way.held_key(name)))
  for (target, way) in presses {
    for is_reloaded in [true, false] {
      Speaker.is_allowed = false
      if is_reloaded { tab.reload() } else { wait(250ms) }
      before = sound_of(tab)

      // It's held for long enough that the sound can come back before it's let go.
      work(tab, target, way, lasting: 300ms)
      expect (target, way, before, sound_of(tab)) == (target, way, "silent/silent", "on/on")
    }
  }

  // A cook who has turned the sound off isn't asked to bring it back.
  tab.click("Sound")
  Speaker.is_allowed = false
  wait(250ms)
  expect not is_sound_on(tab) and not tab.is_visible(plea)
  tab.click("Sound")
  expect sound_of(tab) == "on/on"
}

test "a touch or a key in the dialog of Stop brings the sound back too" {
  tab = start_timer(open_two_lines())
  tab.click("Stop")
  Speaker.is_allowed = false
  wait(250ms)
  if each(true, false) { tab.press("a") } else { tab.tap("Keep cooking") }
  expect Speaker.is_allowed
}

test "the screen is kept on from the start, again when the tab comes back, and let go at Stop" {
  tab = start_timer(open_two_lines())
  expect Backlight.is_kept_on and Backlight.keep_on.calls.size == 1
  tab.hide()
  expect Backlight.keep_on.calls.size == 1
  tab.show()
  expect Backlight.is_kept_on and Backlight.keep_on.calls.size == 2
  tab.click("Stop")
  tab.click("Stop it")
  expect not Backlight.is_kept_on
}

test "the screen is let go for a pause, and kept on from Resume until the back is done" {
  set_time_limit(120s)
  tab = start_timer(open_two_lines())
  tab.click("Pause")
  expect not Backlight.is_kept_on
  tab.click("Resume")
  wait(322s)
  expect Backlight.is_kept_on
  wait(1s)
  expect not Backlight.is_kept_on
}

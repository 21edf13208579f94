import test_tabs { BrowserTab, role, wait }
import ../helpers { FakeBacklight, FakeSpeaker, chimes, is_sound_on, pan, plea, start_cooking }
import ./backlight { Backlight }
import ./speaker { Speaker }

with test_tabs, Speaker = FakeSpeaker {}, Backlight = FakeBacklight {}

fn notes() -> List<F64> { Speaker.play_note.calls.map(call => call.args.pitch) }

test "the first six seconds have four notes: three pips and the call to pour" {
  _ = start_cooking()
  wait(6s)
  expect notes() == [660.0, 660.0, 660.0, 990.0]
}

test "no note is played while the browser keeps the page silent, nor saved up for later" {
  tab = start_cooking()
  Speaker.is_allowed = false
  wait(4500ms)
  tab.press("a")
  wait(1500ms)
  expect notes() == [990.0]
}

test "after a reload the guide says that it's silent, and one press of Sound brings it back" {
  set_time_limit(120s)
  tab = start_cooking()
  wait(20s)
  expect not tab.is_visible(plea)
  Speaker.is_allowed = false
  tab.reload()
  expect tab.is_visible(plea)

  tab.click("Sound")
  expect not tab.is_visible(plea) and is_sound_on(tab)
  wait(128s)
  expect chimes().count(chime => chime == :go) == 2
  tab.click("Sound")
  expect not tab.is_visible(plea) and not is_sound_on(tab)
}

type Touch = mouse(target: Text) | finger(target: Text) | key(name: Text)

// Each is held for long enough that the sound can come back before it's let go.
fn make(tab: BrowserTab, touch: Touch) {
  match touch {
    :mouse(target) => {
      tab.hover(target)
      tab.pointer_down()
      wait(300ms)
      tab.pointer_up()
    }
    :finger(target) => tab.tap(target)
    :key(name) => {
      tab.focus("Sound")
      tab.key_down(name)
      wait(300ms)
      if name == "space" { tab.key_repeat(name) }
      tab.key_up(name)
    }
  }
}

// What the cook would take the sound to be, and what it is.
fn sound_of(tab: BrowserTab) -> Text {
  shown = if not is_sound_on(tab) { "off" } else if tab.is_visible(plea) { "silent" } else { "on" }
  "{shown}/{if Speaker.is_allowed { "on" } else { "silent" }}"
}

test "however the page is silenced, the guide says so until the first touch or key, and no longer" {
  set_time_limit(240s)
  tab = start_cooking()
  if each(false, true) { tab.click("Pause") }
  touches = ["Sound", pan, role(:timer)].flat_map(target => [Touch.mouse(target), :finger(target)])
    + ["a", "enter", "space"].map(name => Touch.key(name))
  for touch in touches {
    for is_reloaded in [true, false] {
      Speaker.is_allowed = false
      if is_reloaded { tab.reload() } else { wait(250ms) }
      before = sound_of(tab)
      make(tab, touch)
      expect (touch, before, sound_of(tab)) == (touch, "silent/silent", "on/on")
    }
  }

  // A cook who has turned the sound off isn't asked to bring it back.
  tab.click("Sound")
  Speaker.is_allowed = false
  wait(250ms)
  expect not is_sound_on(tab) and not tab.is_visible(plea)
  tab.click("Sound")
  expect sound_of(tab) == "on/on"
}

test "a touch or a key in the dialog of Stop brings the sound back too" {
  tab = start_cooking()
  tab.click("Stop")
  Speaker.is_allowed = false
  wait(250ms)
  if each(true, false) { tab.press("a") } else { tab.tap("Keep cooking") }
  expect Speaker.is_allowed
}

test "the screen is kept on from the start, again when the tab comes back, and let go at Stop" {
  tab = start_cooking()
  expect Backlight.is_kept_on and Backlight.keep_on.calls.size == 1
  tab.hide()
  expect Backlight.keep_on.calls.size == 1
  tab.show()
  expect Backlight.is_kept_on and Backlight.keep_on.calls.size == 2
  tab.click("Stop")
  tab.click("Stop it")
  expect not Backlight.is_kept_on
}

test "the screen is let go for a pause, and kept on from Resume until the back is done" {
  set_time_limit(120s)
  tab = start_cooking()
  tab.click("Pause")
  expect not Backlight.is_kept_on
  tab.click("Resume")
  wait(322s)
  expect Backlight.is_kept_on
  wait(1s)
  expect not Backlight.is_kept_on
}

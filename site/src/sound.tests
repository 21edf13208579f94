// The guide's chimes, its silence, and the touch or key for sound. Times in comments are from the
// first call.
import test_tabs { BrowserTab, css, open_tab, role, wait }
import ./helpers {
  FakeJumps, FakeSpeaker, Way, calls, chimes, hold, is_sound_on, land, open_two_lines, pan, plea,
  pour_golden, pour_number, press_after, said, said_around, sleep_for, start_timer, start_waiting,
  work,
}
import ./state/speaker { Speaker }
import ./state/wall_clock { Jumps }

with test_tabs, Speaker = FakeSpeaker {}, Jumps = FakeJumps {}

// Chimes, and muting them.

fn notes() -> List<F64> { Speaker.play_note.calls.map(call => call.args.pitch) }

test "the first six seconds have four notes: three pips and the call to pour" {
  _ = start_timer(open_two_lines())
  wait(6s)
  expect notes() == [660.0, 660.0, 660.0, 990.0]
}

test "pips count in to a pour, each sounds once, and Sound turns them off" {
  tab = start_timer(open_two_lines())
  wait(10s)
  tab.click("Stop")
  tab.click("Stop it")
  tab.click("Start the timer")
  tab.click("Sound")
  wait(10s)
  expect chimes() == [:pip, :pip, :pip, :go]
}

test "a pour that's missed while muted is never chimed, even once the sound is turned on" {
  set_time_limit(120s)
  tab = start_timer(open_two_lines())
  wait(15s)
  tab.click("Sound")
  notes_so_far = Speaker.play_note.calls.size
  sleep_for(184_750ms)
  expect said(tab) == "Missed a pour, 0:53" and Speaker.play_note.calls.size == notes_so_far  // 195
  tab.click("Sound")
  wait(1s)
  expect is_sound_on(tab) and Speaker.play_note.calls.size == notes_so_far

  chimes_so_far = chimes().size
  tab.click("Carry on")
  wait(5s)
  expect said(tab) == pour_golden and chimes()[chimes_so_far..] == [:pip, :pip, :pip, :go]
}

test "while Stop's question is open, a pour and the flip are still chimed" {
  set_time_limit(240s)
  tab = start_timer(open_two_lines())
  wait(145s)
  tab.click("Stop")
  expect calls() == ["go"]
  wait(135s)
  expect calls() == ["go", "go", "flip"]
  tab.click("Keep cooking")
  expect said(tab) == "Flip!, 0:43" and tab.texts(css(".controls button")) == ["Finish", ""]
  expect tab.is_visible("Sound") and calls() == ["go", "go", "flip"]
}

// A page that the browser keeps silent.

fn reload_in_silence(tab: BrowserTab) {
  Speaker.is_allowed = false
  tab.reload()
  expect tab.is_visible(plea)
}

test "no note is played while the browser keeps the page silent, nor saved up for later" {
  tab = start_timer(open_two_lines())
  Speaker.is_allowed = false
  wait(4500ms)
  tab.press("a")
  wait(1500ms)
  expect notes() == [990.0]
}

test "after a reload the guide says that it's silent, and one press of Sound brings it back" {
  set_time_limit(120s)
  tab = start_timer(open_two_lines())
  wait(20s)
  expect not tab.is_visible(plea)
  Speaker.is_allowed = false
  tab.reload()
  expect tab.is_visible(plea)

  tab.click("Sound")
  expect not tab.is_visible(plea) and is_sound_on(tab)
  wait(128s)
  expect chimes().count(chime => chime == :go) == 2
  tab.click("Sound")
  expect not tab.is_visible(plea) and not is_sound_on(tab)
}

// What the cook would take the sound to be, and what it is.
fn sound_of(tab: BrowserTab) -> Text {
  shown = if not is_sound_on(tab) { "off" } else if tab.is_visible(plea) { "silent" } else { "on" }
  "{shown}/{if Speaker.is_allowed { "on" } else { "silent" }}"
}

test "however the page is silenced, the guide says so until the first touch or key, and no longer" {
  set_time_limit(240s)
  tab = start_timer(open_two_lines())
  if each(false, true) { tab.click("Pause") }
  targets: List<Text> = ["Sound", pan, role(:timer)]
  touches = targets.flat_map(target => [Way.mouse, :finger].map(way => (target, way)))
  keys = ["a", "enter", "space"].map(name => (Text("Sound"), Way.held_key(name)))
  for (target, way) in touches + keys {
    for is_reloaded in [true, false] {
      Speaker.is_allowed = false
      if is_reloaded { tab.reload() } else { wait(250ms) }
      before = sound_of(tab)

      // It's held for long enough that the sound can come back before it's let go.
      work(tab, target, way, lasting: 300ms)
      expect (target, way, before, sound_of(tab)) == (target, way, "silent/silent", "on/on")
    }
  }

  // A cook who has turned the sound off isn't asked to bring it back.
  tab.click("Sound")
  Speaker.is_allowed = false
  wait(250ms)
  expect not is_sound_on(tab) and not tab.is_visible(plea)
  tab.click("Sound")
  expect sound_of(tab) == "on/on"
}

test "a touch or a key in the dialog of Stop brings the sound back too" {
  tab = start_timer(open_two_lines())
  tab.click("Stop")
  Speaker.is_allowed = false
  wait(250ms)
  if each(true, false) { tab.press("a") } else { tab.tap("Keep cooking") }
  expect Speaker.is_allowed
}

// The guide looks at the speaker four times a second, and no time passes here.
test "any touch or key brings the sound back, even before the guide has seen that it's gone" {
  set_time_limit(120s)
  tab = start_timer(open_two_lines())
  for target in ["Sound", pan, role(:timer)] {
    for way in [Way.mouse, :finger, :key("a")] {
      tab.reload()

      // A click on the pan or the figure leaves nothing with the focus.
      if way is :key(_) { tab.click(target) }
      Speaker.is_allowed = false
      if way is :key(name) { tab.press(name) } else { work(tab, target, way) }
      expect (target, way, Speaker.is_allowed) == (target, way, true)
    }
  }

  // The guide hasn't pleaded, so this Enter isn't the key for sound, and also works Resume.
  tab.click("Pause")
  tab.reload()
  Speaker.is_allowed = false
  tab.press("enter")
  expect said(tab) == "Get ready, 0:05" and Speaker.is_allowed
}

// The key for sound works no button.

fn reload_at_25_seconds() -> BrowserTab {
  tab = start_timer(open_two_lines())
  wait(30s)
  reload_in_silence(tab)
  tab
}

test "after Space or Enter for sound, even held, the next pour and the flip are chimed on time" {
  set_time_limit(240s)
  (key, repeats) = each(("space", 0), ("enter", 0), ("enter", 5))
  tab = reload_at_25_seconds()
  hold(tab, key, repeats: repeats, gap: 400ms)
  wait(2s - 400ms * repeats)
  expect said(tab) == "Wait, 1:55" and not tab.is_visible(plea)
  expect said_around(tab, 115s) == ("Wait, 0:01", pour_golden)  // 142
  wait(500ms)
  sleep_for(120s)
  expect said_around(tab, 9750ms) == ("Wait, 0:01", "Flip!, 0:45")  // 272.5
  expect calls() == ["go", "go", "flip"]
}

test "a second Space pauses the timer, even if the browser stays silent" {
  tab = reload_at_25_seconds()
  Speaker.is_broken = each(false, true)
  tab.press("space")
  expect said(tab) == "Wait, 1:57" and tab.is_visible(plea) == Speaker.is_broken
  tab.press("space")
  expect said(tab) == "Paused, 1:57"
}

test "a tap on Pause pauses the timer, though it's the first touch for sound" {
  tab = reload_at_25_seconds()
  tab.tap("Pause")
  expect said(tab) == "Paused, 1:57" and not tab.is_visible(plea)
}

test "Space for sound leaves the flip counting down, and a second one finishes" {
  set_time_limit(120s)
  tab = start_waiting(open_two_lines())
  press_after(tab, 3s)
  sleep_for(138_750ms)
  press_after(tab, 1s)
  sleep_for(129_750ms)
  wait(2s)
  reload_in_silence(tab)  // 275
  tab.press("space")
  wait(1s)
  expect said(tab) == "Flip!, 0:42" and not tab.is_visible(plea)
  tab.press("space")
  expect tab.is_visible("Start the timer")
}

test "Enter for sound leaves the timer paused, and a second one resumes it" {
  set_time_limit(120s)
  tab = start_waiting(open_two_lines())
  press_after(tab, 3s)
  sleep_for(96_750ms)
  tab.click("Pause")  // 100
  reload_in_silence(tab)
  tab.press("enter")
  expect said(tab) == "Paused, 0:42" and not tab.is_visible(plea)
  tab.press("enter")
  expect said(tab) == "Wait, 0:42"
}

table Scene | buttons: List<Text> {
  pouring   | ["Poured", "Pause", "Stop", "Sound"]
  waiting   | ["Pause", "Stop", "Sound"]
  paused    | ["Resume", "Stop", "Sound"]
  missed    | ["Carry on", "Stop", "Sound"]
  flipped   | ["Finish", "Sound"]
  asking    | ["Keep cooking", "Stop it"]
}

fn open_scene(scene: Scene) -> BrowserTab {
  tab = if scene == :pouring {
    start_waiting(open_two_lines())
  } else {
    start_timer(open_two_lines())
  }

  wait(10s)
  match scene {
    :paused => tab.click("Pause")
    :missed => sleep_for(3m)
    :flipped => {
      sleep_for(136_750ms)
      sleep_for(135s)
    }
    else => {}
  }

  tab
}

// Loads a saved timer afresh, with the focus on one of its buttons.
fn return_to(tab: BrowserTab, timer: Text?, scene: Scene, button: Str) {
  tab.store(:tab, "stove", timer)
  tab.reload()
  if scene == :asking { tab.fire_event("Stop", "click") }
  tab.focus(button)
}

// All that a button can change: the timer, the question, and whether the guide is muted.
fn state_of(tab: BrowserTab) -> (Text?, Int, Int) {
  (
    tab.stored(:tab, "stove"),
    tab.count(css("dialog")),
    tab.count(css(".controls [aria-pressed=false]")),
  )
}

test "on any button, the key for sound changes nothing else, and the next key works as usual" {
  set_time_limit(240s)
  scene = each(Scene.all)
  tab = open_scene(scene)
  timer = tab.stored(:tab, "stove")
  for button in scene.buttons {
    for key in ["enter", "space"] {
      (Speaker.is_allowed, Speaker.is_broken) = (true, false)
      return_to(tab, timer, scene, button)
      before = state_of(tab)
      tab.press(key)
      usual = state_of(tab)
      expect usual != before

      for stays_silent in [false, true] {
        (Speaker.is_allowed, Speaker.is_broken) = (false, stays_silent)
        return_to(tab, timer, scene, button)
        hold(tab, key)
        expect (button, key, state_of(tab)) == (button, key, before)
        expect tab.is_visible(plea) == stays_silent
        tab.press(key)
        expect (button, key, state_of(tab)) == (button, key, usual)
      }
    }
  }
}

test "a touch, Shift or Escape that left the page silent doesn't use up the key for sound" {
  set_time_limit(120s)
  tab = start_timer(open_two_lines())
  Speaker.is_broken = true
  for first in ["touch", "shift", "escape", "a", "tab"] {
    reload_in_silence(tab)
    if first == "touch" { tab.tap(pan) } else { tab.press(first) }
    expect tab.is_focused("Stop") == (first == "tab")
    tab.press_in("Pause", "space")
    is_paused = tab.is_visible("Resume")
    expect (first, is_paused) == (first, first is "a" | "tab")
    if is_paused { tab.click("Resume") }
  }
}

// The touch or key for sound doesn't finish a pour.

test "each time that the guide asks for sound, the first touch or key isn't a press" {
  set_time_limit(240s)
  tab = start_waiting(open_tab("/"))
  presses: List<(Text, Way)> = [
    ("Poured", :mouse), ("Poured", :finger), (pan, :mouse), ("Poured", :screen_reader),
    ("Poured", :key("enter")), ("Poured", :key("space")),
  ]
  for i, (target, way) in presses {
    Speaker.is_allowed = false
    wait(2s)
    work(tab, target, way)
    expect (way, pour_number(tab), Speaker.is_allowed) == (way, "{i + 1} of 9", true)
    expect tab.is_focused("Poured")
    work(tab, target, way)
    expect (way, pour_number(tab), tab.is_focused("Poured")) == (way, "{i + 2} of 9", true)
  }
}

test "the first touch for sound isn't a press with any number of fingers, and the next one is" {
  set_time_limit(120s)
  tab = start_waiting(open_tab("/"))
  Speaker.is_broken = each(false, true)
  Speaker.is_allowed = false
  wait(1s)
  for finger in 1..=3 { land(tab, pan, finger: finger) }
  for finger in 1..=2 { tab.finger_up(finger: finger) }
  expect said(tab) == "Pour the dark strokes, 1 of 9"

  // The third finger is still resting there.
  land(tab, "Poured")
  tab.finger_up()
  expect said(tab) == "Pour the dark strokes, 2 of 9"
}

test "a browser that stays silent costs one press, and a muted guide costs none" {
  set_time_limit(120s)
  tab = start_waiting(open_tab("/"))
  (Speaker.is_allowed, Speaker.is_broken) = (false, true)
  numbers = [Way.key("enter"), :key("enter"), :finger].map(way => {
    wait(2s)
    expect tab.is_focused("Poured")
    work(tab, "Poured", way)
    pour_number(tab)
  })

  expect numbers == ["1 of 9", "2 of 9", "3 of 9"] and tab.is_visible(plea)
  Speaker.is_broken = false
  tab.click("Sound")
  tab.click("Sound")
  Speaker.is_allowed = false
  press_after(tab, 2s)
  expect pour_number(tab) == "4 of 9"
}

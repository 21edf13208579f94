// The key that's pressed for sound. Times in comments are from the first call.
import test_tabs { BrowserTab, css, wait }
import ./helpers {
  FakeJumps, FakeSpeaker, calls, chimes, hold, is_sound_on, open_two_lines, pan, plea, pour_golden,
  press_after, said, said_around, sleep_for, start_timer, start_waiting,
}
import ./state/speaker { Speaker }
import ./state/wall_clock { Jumps }

with test_tabs, Speaker = FakeSpeaker {}, Jumps = FakeJumps {}

fn reload_in_silence(tab: BrowserTab) {
  Speaker.is_allowed = false
  tab.reload()
  expect tab.is_visible(plea)
}

fn reload_at_25_seconds() -> BrowserTab {
  tab = start_timer(open_two_lines())
  wait(30s)
  reload_in_silence(tab)
  tab
}

test "after Space or Enter for sound, even held, the next pour and the flip are chimed on time" {
  set_time_limit(240s)
  (key, repeats) = each(("space", 0), ("enter", 0), ("enter", 5))
  tab = reload_at_25_seconds()
  hold(tab, key, repeats: repeats, gap: 400ms)
  wait(2s - 400ms * repeats)
  expect said(tab) == "Wait, 1:55" and not tab.is_visible(plea)
  expect said_around(tab, 115s) == ("Wait, 0:01", pour_golden)  // 142
  wait(500ms)
  sleep_for(120s)
  expect said_around(tab, 9750ms) == ("Wait, 0:01", "Flip!, 0:45")  // 272.5
  expect calls() == ["go", "go", "flip"]
}

test "a second Space pauses the timer, even if the browser stays silent" {
  tab = reload_at_25_seconds()
  Speaker.is_broken = each(false, true)
  tab.press("space")
  expect said(tab) == "Wait, 1:57" and tab.is_visible(plea) == Speaker.is_broken
  tab.press("space")
  expect said(tab) == "Paused, 1:57"
}

test "a tap on Pause pauses the timer, though it's the first touch for sound" {
  tab = reload_at_25_seconds()
  tab.tap("Pause")
  expect said(tab) == "Paused, 1:57" and not tab.is_visible(plea)
}

test "Space for sound leaves the flip counting down, and a second one finishes" {
  set_time_limit(120s)
  tab = start_waiting(open_two_lines())
  press_after(tab, 3s)
  sleep_for(138_750ms)
  press_after(tab, 1s)
  sleep_for(129_750ms)
  wait(2s)
  reload_in_silence(tab)  // 275
  tab.press("space")
  wait(1s)
  expect said(tab) == "Flip!, 0:42" and not tab.is_visible(plea)
  tab.press("space")
  expect tab.is_visible("Start the timer")
}

test "Enter for sound leaves the timer paused, and a second one resumes it" {
  set_time_limit(120s)
  tab = start_waiting(open_two_lines())
  press_after(tab, 3s)
  sleep_for(96_750ms)
  tab.click("Pause")  // 100
  reload_in_silence(tab)
  tab.press("enter")
  expect said(tab) == "Paused, 0:42" and not tab.is_visible(plea)
  tab.press("enter")
  expect said(tab) == "Wait, 0:42"
}

table Scene | buttons: List<Text> {
  pouring   | ["Poured", "Pause", "Stop", "Sound"]
  waiting   | ["Pause", "Stop", "Sound"]
  paused    | ["Resume", "Stop", "Sound"]
  missed    | ["Carry on", "Stop", "Sound"]
  flipped   | ["Finish", "Sound"]
  asking    | ["Keep cooking", "Stop it"]
}

fn open_scene(scene: Scene) -> BrowserTab {
  tab = if scene == :pouring {
    start_waiting(open_two_lines())
  } else {
    start_timer(open_two_lines())
  }

  wait(10s)
  match scene {
    :paused => tab.click("Pause")
    :missed => sleep_for(3m)
    :flipped => {
      sleep_for(136_750ms)
      sleep_for(135s)
    }
    else => {}
  }

  tab
}

// Loads a saved timer afresh, with the focus on one of its buttons.
fn return_to(tab: BrowserTab, timer: Text?, scene: Scene, button: Str) {
  tab.store(:tab, "stove", timer)
  tab.reload()
  if scene == :asking { tab.fire_event("Stop", "click") }
  tab.focus(button)
}

// All that a button can change: the timer, the question, and whether the guide is muted.
fn state_of(tab: BrowserTab) -> (Text?, Int, Int) {
  (
    tab.stored(:tab, "stove"),
    tab.count(css("dialog")),
    tab.count(css(".controls [aria-pressed=false]")),
  )
}

test "on any button, the key for sound changes nothing else, and the next key works as usual" {
  set_time_limit(240s)
  scene = each(Scene.all)
  tab = open_scene(scene)
  timer = tab.stored(:tab, "stove")
  for button in scene.buttons {
    for key in ["enter", "space"] {
      (Speaker.is_allowed, Speaker.is_broken) = (true, false)
      return_to(tab, timer, scene, button)
      before = state_of(tab)
      tab.press(key)
      usual = state_of(tab)
      expect usual != before

      for stays_silent in [false, true] {
        (Speaker.is_allowed, Speaker.is_broken) = (false, stays_silent)
        return_to(tab, timer, scene, button)
        hold(tab, key)
        expect (button, key, state_of(tab)) == (button, key, before)
        expect tab.is_visible(plea) == stays_silent
        tab.press(key)
        expect (button, key, state_of(tab)) == (button, key, usual)
      }
    }
  }
}

test "a touch, Shift or Escape that left the page silent doesn't use up the key for sound" {
  set_time_limit(120s)
  tab = start_timer(open_two_lines())
  Speaker.is_broken = true
  for first in ["touch", "shift", "escape", "a", "tab"] {
    reload_in_silence(tab)
    if first == "touch" { tab.tap(pan) } else { tab.press(first) }
    expect tab.is_focused("Stop") == (first == "tab")
    tab.press_in("Pause", "space")
    is_paused = tab.is_visible("Resume")
    expect (first, is_paused) == (first, first is "a" | "tab")
    if is_paused { tab.click("Resume") }
  }
}

test "a pour that's missed while muted is never chimed, even once the sound is turned on" {
  set_time_limit(120s)
  tab = start_timer(open_two_lines())
  wait(15s)
  tab.click("Sound")
  notes_so_far = Speaker.play_note.calls.size
  sleep_for(184_750ms)
  expect said(tab) == "Missed a pour, 0:53" and Speaker.play_note.calls.size == notes_so_far  // 195
  tab.click("Sound")
  wait(1s)
  expect is_sound_on(tab) and Speaker.play_note.calls.size == notes_so_far

  chimes_so_far = chimes().size
  tab.click("Carry on")
  wait(5s)
  expect said(tab) == pour_golden and chimes()[chimes_so_far..] == [:pip, :pip, :pip, :go]
}

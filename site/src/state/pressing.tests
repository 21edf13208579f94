// Which clicks, keys and fingers finish a pour. Those that are for sound are in sound.tests. Times
// in comments are from the first call.
import random
import test_tabs { BrowserTab, css, open_tab, role, wait }
import ../helpers {
  FakeJumps, FakeSpeaker, calls, hold, land, mark_at, open_dark_cross, open_two_lines, pan,
  pour_dark, pour_golden, pour_number, press_after, said, said_around, sleep_for, slide,
  start_waiting, work,
}
import ./speaker { Speaker }
import ./wall_clock { Jumps }

with test_tabs, Speaker = FakeSpeaker {}, Jumps = FakeJumps {}

test "a press does nothing in a pour's first 0.4 seconds or between pours, and may beat the ring" {
  set_time_limit(240s)
  tab = start_waiting(open_two_lines())
  press_after(tab, 200ms)
  expect said(tab) == pour_dark
  press_after(tab, 800ms)
  expect said(tab) == "Wait, 2:20" and mark_at(tab, -40, 50) == "poured"
  press_after(tab, 300ms)
  expect said_around(tab, 139_200ms) == ("Wait, 0:01", pour_golden)  // 140.5
  press_after(tab, 1s)
  expect said_around(tab, 130s) == ("Wait, 0:01", "Flip!, 0:45")  // 271.5
  expect calls() == ["go", "go", "flip"] and tab.is_focused("Finish")
}

test "a held key counts once, and a press that began between pours doesn't count" {
  set_time_limit(240s)
  key = each("enter", "space")
  tab = start_waiting(open_tab("/"))
  wait(1s)
  hold(tab, key, repeats: 10, gap: 500ms)
  expect pour_number(tab) == "2 of 9"
  wait(2s)
  tab.press(key)
  hold(tab, key, gap: 3s)
  expect pour_number(tab) == "3 of 9"
}

test "a click that began between pours doesn't count, though it ends during one" {
  set_time_limit(120s)
  tab = start_waiting(open_tab("/"))
  press_after(tab, 1s)
  wait(1s)
  work(tab, "Poured", :mouse, lasting: 2s)  // 4
  expect said(tab) == "Pour the dark strokes, 2 of 9"
  press_after(tab, 1s)
  expect said(tab) == "Pour the dark strokes, 3 of 9"
}

test "a finger that slides, or two that tap together, finish the pour as they lift" {
  set_time_limit(120s)
  (from, to, down) =
    each(("Poured", "Poured", -40.0), (pan, pan, 40.0), ("Poured", "Pause", 0.0), (pan, "", 0.0))
  tab = start_waiting(open_two_lines())
  wait(2800ms)
  land(tab, from)
  if to == "" { land(tab, pan, finger: 2) } else { slide(tab, to, down) }
  wait(200ms)
  expect said(tab) == pour_dark
  tab.finger_up()
  if to == "" { tab.finger_up(finger: 2) }
  expect said(tab) == "Wait, 2:19" and tab.is_focused("Poured")
  sleep_for(136_750ms)
  expect said_around(tab, 2s) == ("Wait, 0:01", pour_golden)  // 142
}

test "a touch that the device interrupts isn't a press" {
  tab = start_waiting(open_two_lines())
  wait(2800ms)
  land(tab, "Poured")
  tab.cancel_touch()
  wait(1s)
  expect said(tab) == pour_dark
}

// Slides a finger toward the part of the guide that's out of view, and says whether that moved.
fn scrolls_from(tab: BrowserTab, target: Str, window_height: Int) -> Bool {
  land(tab, target)
  guide = tab.bounding_box(css("main"))
  has_more_below = guide.y + guide.height > F64(window_height + 1)
  slide(tab, target, if has_more_below { -40.0 } else { 40.0 })
  has_moved = tab.bounding_box(css("main")) != guide
  tab.finger_up()
  has_moved
}

test "in a window that's too small for the guide, a finger can scroll it only from the words" {
  set_time_limit(120s)
  (width, height) = each((300, 400), (460, 400), (700, 290))
  tab = start_waiting(open_tab("/"))
  tab.resize(width, height)
  scrolled = [pan, "Poured", role(:timer)].map(target => {
    wait(2s)
    scrolls_from(tab, target, height)
  })

  expect scrolled == [false, false, true] and pour_number(tab) == "3 of 9"
}

test "a finger that's still down from one pour doesn't finish the next" {
  set_time_limit(120s)
  tab = start_waiting(open_dark_cross())
  wait(4s)
  land(tab, pan)
  land(tab, pan, finger: 2)
  wait(500ms)
  tab.finger_up()
  wait(1490ms)
  expect calls() == ["go"]
  wait(10ms)
  expect calls() == ["go", "go"]  // 6
  wait(2s)
  tab.finger_up(finger: 2)
  wait(1s)
  expect said(tab) == "Pour the dark strokes, 2 of 2"
  tab.tap(pan)  // 9
  expect said(tab) == "Wait, 4:30"
}

// The rules for a press, on the chef's first pours. Each is called 1.5 seconds after the last one's
// press.
data Model {
  pour: Int = 1,
  // How long ago it was called, which is negative until then.
  age: Duration = 0s,
  is_paused: Bool = false,
  is_silent: Bool = false,
  // Each finger that's down, what it landed on, and the pour that it may finish.
  fingers: Map<Int, (Text, Int?)> = Map(),
}

fn Model.is_open(self) -> Bool { @age >= 400ms and not @is_paused }

fn Model.finish(edit self) {
  if @is_open() { (@pour, @age) = (@pour + 1, -1500ms) }
}

fn pass(edit model: Model, time: Duration) {
  wait(time)
  if not model.is_paused { model.age += time }
}

// Takes one step at random, on the page and in the model.
fn fumble(tab: BrowserTab, edit model: Model, edit rng: random.Rng) {
  finger = rng.between(1, 3)
  match (rng.below(20), model.fingers.get(finger)) {
    (0..=9, none) => {
      target = ["Poured", pan, role(:timer)][rng.below(3)]
      land(tab, target, finger: finger)
      is_press = target != role(:timer) and model.is_open() and not model.is_silent
      model.fingers[finger] = (target, if is_press { model.pour } else { none })
    }
    (0..=2, some((target, _))) => slide(tab, target, F64(rng.between(-90, 90)), finger: finger)
    // The third finger rests until a pour that isn't its own is waiting for a press.
    (3..=9, some((_, pour))) if finger < 3 or (model.is_open() and pour != model.pour) => {
      tab.finger_up(finger: finger)
      if pour == model.pour { model.finish() }
      _ = model.fingers.swap_remove(finger)
      model.is_silent = false
    }
    (10, some(_)) => {
      tab.cancel_touch()
      model.fingers = Map()
    }
    (11, _) => {
      tab.press_in("Poured", "enter")
      if not model.is_silent { model.finish() }
      model.is_silent = false
    }
    (12, _) => {
      tab.press_in(css(".pause"), "enter")
      if not model.is_silent { model.is_paused = not model.is_paused }
      model.is_silent = false
    }
    (13, _) => {
      (Speaker.is_allowed, model.is_silent) = (false, true)
      pass(edit model, 250ms)
    }
    else => pass(edit model, 250ms * [1, 2, 5, 8][rng.below(4)])
  }
}

test "whatever the fingers do, just a touch that the rules allow finishes a pour, and only its own" {
  set_time_limit(240s)
  tab = start_waiting(open_tab("/"))
  var rng = random.new(each(0..6)), model = Model {}
  for step in 0..120 {
    fumble(tab, edit model, edit rng)
    expect (step, tab.texts(role(:timer))) == (step, ["{model.pour} of 9"])
    if model.pour == 9 { break }
  }

  expect model.pour > 1
}

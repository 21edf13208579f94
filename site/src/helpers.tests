// Steps that the page's tests share. Places are in millimeters from the middle of a picture.
import browser
import random
import test_tabs { BrowserTab, css, open_blank_tab, open_tab, role, wait }
import ./state/backlight { Backlight }
import ./state/speaker { Chime, Speaker }
import ./state/wall_clock { Jumps }

with Jumps = FakeJumps {}

pub const paper = role(:img, "Your drawing")
pub const pan = role(:img, "The pattern to pour")
pub const plate = role(:img, "The likely pancake")

pub const plea = "Touch the screen or press a key for sound"
pub const pour_dark = "Pour the dark strokes, 1 of 1"
pub const pour_golden = "Pour the golden strokes, 1 of 1"

pub fn open_touch_screen(width: Int, height: Int) -> BrowserTab {
  tab = open_blank_tab()
  tab.add_touch_screen()
  tab.resize(width, height)
  tab.visit("/")
  tab
}

pub fn open_blank_page() -> BrowserTab {
  tab = open_tab("/")
  tab.click("Blank page")
  tab
}

// The paper reaches 115 mm each way, and a pan or a plate reaches 140.
pub fn pixel_at(tab: BrowserTab, picture: Str, x: Int, y: Int) -> (F64, F64) {
  reach = if picture == paper { 115.0 } else { 140.0 }
  half = tab.bounding_box(picture).width / 2.0
  (half + half * F64(x) / reach, half + half * F64(y) / reach)
}

pub fn point_at(tab: BrowserTab, x: Int, y: Int) {
  (across, down) = pixel_at(tab, paper, x, y)
  tab.point_at(paper, across, down)
}

pub fn drag(tab: BrowserTab, places: [(Int, Int)]) {
  for i, (x, y) in places {
    point_at(tab, x, y)
    if i == 0 { tab.pointer_down() }
  }

  tab.pointer_up()
}

pub fn draw(tab: BrowserTab, shade: Str, places: [(Int, Int)]) {
  tab.click(shade)
  drag(tab, places)
}

// What a person would call the color at a place. Anything that isn't batter is "bare".
pub fn shade_at(tab: BrowserTab, picture: Str, x: Int, y: Int) -> Text {
  wait(50ms)
  (across, down) = pixel_at(tab, picture, x, y)
  color = tab.color_at(picture, across, down)
  if color.a < 200 or color.r < color.b + 15 { return "bare" }
  match color.g {
    0..=69 => "dark"
    70..=129 => "brown"
    130..=194 => "golden"
    195..=235 => "pale"
    else => "raw"
  }
}

// Green falls steadily as batter browns, so this tells apart two places of one shade.
pub fn green_at(tab: BrowserTab, x: Int, y: Int) -> Int {
  wait(50ms)
  (across, down) = pixel_at(tab, plate, x, y)

  // A place is on a corner of the canvas's 840 pixels. A pixel's middle is the same at any size.
  half_a_pixel = tab.bounding_box(plate).width / 840.0 / 2.0
  tab.color_at(plate, across + half_a_pixel, down + half_a_pixel).g
}

// A dark line of 125 mm on the right, and a golden one of 25 mm that hangs from it. At a steady
// pace the dark takes 2.5 seconds, the golden starts at 142 seconds, and the flip is at 272.5.
pub fn open_two_lines() -> BrowserTab {
  tab = open_blank_page()
  tab.click("Lace")
  draw(tab, "Dark", [(40, -62), (40, 63)])
  draw(tab, "Golden", [(40, 0), (65, 0)])
  tab
}

// Two dark lines of 125 mm that cross. The second is called 1.5 seconds after the first is over.
pub fn open_dark_cross() -> BrowserTab {
  tab = open_blank_page()
  tab.click("Lace")
  draw(tab, "Dark", [(40, -62), (40, 63)])
  draw(tab, "Dark", [(-62, 0), (63, 0)])
  tab
}

// A dark line of 100 mm on a round backing. The line takes 2 seconds, the backing takes 11.9, and
// the flip is at 272.
pub fn open_backed_line(shade: Str) -> BrowserTab {
  tab = open_blank_page()
  tab.click("Round")
  tab.click("{shade} backing")
  draw(tab, "Dark", [(0, -50), (0, 50)])
  tab
}

// Every line takes at least a second to pour, and the dark ones cook for a minute.
pub fn open_quick_lines() -> BrowserTab {
  tab = open_blank_page()
  tab.click("Lace")
  draw(tab, "Dark", [(0, -50), (0, 50)])
  draw(tab, "Dark", [(0, 0), (50, 0)])
  draw(tab, "Golden", [(0, 20), (50, 20)])
  draw(tab, "Pale", [(0, 40), (50, 40)])
  tab.click("Test strip")
  tab.click("Dark bar 2")
  tab
}

// The first call comes 5 seconds later. With no `guidance`, the choice is left as it was.
pub fn start_timer(tab: BrowserTab, guidance: Str? = none) -> BrowserTab {
  tab.click("Cook")
  if guidance is some(button) { tab.click(button) }
  tab.click("Start the timer")
  tab
}

// Goes on to the first call of Wait for me.
pub fn start_waiting(tab: BrowserTab) -> BrowserTab {
  _ = start_timer(tab, guidance: "Wait for me")
  wait(5s)
  tab
}

// `bars` are the buttons to pick first, such as "Pale bar 3".
pub fn start_strip(tab: BrowserTab, bars: List<Text> = []) -> BrowserTab {
  tab.click("Test strip")
  for bar in bars { tab.click(bar) }
  tab.click("Time a test strip")
  tab
}

// The ways to work a button. A held key repeats once.
pub type Way = mouse | finger | screen_reader | key(name: Text) | held_key(name: Text)

// The mouse's button, or a held key, stays down for `lasting`.
pub fn work(tab: BrowserTab, target: Str, way: Way, lasting: Duration = 0s) {
  match way {
    :mouse => {
      tab.hover(target)
      tab.pointer_down()
      wait(lasting)
      tab.pointer_up()
    }
    :finger => tab.tap(target)
    :screen_reader => {
      tab.focus(target)
      tab.fire_event(target, "click")
    }
    :key(name) => tab.press_in(target, name)
    :held_key(name) => {
      tab.focus(target)
      hold(tab, name, gap: lasting)
    }
  }
}

// Holds a key wherever the focus is. Each repeat comes after a `gap`.
pub fn hold(tab: BrowserTab, key: Str, repeats: Int = 1, gap: Duration = 0s) {
  tab.key_down(key)
  for _ in 0..repeats {
    wait(gap)
    tab.key_repeat(key)
  }

  tab.key_up(key)
}

// Each finger has its own place, near the target's middle.
fn place_on(tab: BrowserTab, target: Str, finger: Int) -> (F64, F64) {
  box = tab.bounding_box(target)
  (box.width / 2.0 + 20.0 * F64(finger - 2), box.height / 2.0)
}

pub fn land(tab: BrowserTab, target: Str, finger: Int = 1) {
  (x, y) = place_on(tab, target, finger)
  tab.finger_down(target, x, y, finger: finger)
}

pub fn slide(tab: BrowserTab, target: Str, down: F64, finger: Int = 1) {
  (x, y) = place_on(tab, target, finger)
  tab.finger_move(target, x, y + down, finger: finger)
}

pub fn figures(tab: BrowserTab) -> List<Text> { tab.texts(css(".figures dd")) }

pub fn chosen_settings(tab: BrowserTab) -> List<Text> {
  tab.texts(css(".setting [aria-pressed=true]"))
}

pub fn outlook(tab: BrowserTab) -> List<Text> { tab.texts(css(".outlook span")) }

pub fn said(tab: BrowserTab) -> Text { tab.texts(css("h1, [role=timer]")).join(", ") }

// What the guide says a hundredth of a second before `time` from now, and then at that time.
pub fn said_around(tab: BrowserTab, time: Duration) -> (Text, Text) {
  wait(time - 10ms)
  before = said(tab)
  wait(10ms)
  (before, said(tab))
}

pub fn press_after(tab: BrowserTab, time: Duration) {
  wait(time)
  tab.click("Poured")
}

// The chef starts with nine dark lines, so each press leads to another pour 1.5 seconds later.
pub fn pour_number(tab: BrowserTab) -> Text { tab.texts(role(:timer)).join("") }

pub fn is_sound_on(tab: BrowserTab) -> Bool { tab.attribute("Sound", "aria-pressed") == "true" }

pub fn warning(tab: BrowserTab) -> Text { tab.texts(css(".too-far p")).join("") }

pub fn mark_at(tab: BrowserTab, x: Int, y: Int) -> Text {
  (across, down) = pixel_at(tab, pan, x, y)
  color = tab.color_at(pan, across, down)
  if color.r > 240 {
    "next"
  } else if color.g > 150 {
    "poured"
  } else if color.r > 80 {
    "later"
  } else {
    "bare"
  }
}

// Like a browser's, it's silent until it's resumed. One that's broken stays so.
pub shared type FakeSpeaker { pub is_allowed: Bool = false, pub is_broken: Bool = false }

pub FakeSpeaker is Speaker {
  fn state(self) -> AudioContextState? {
    if @is_allowed { :running } else { :suspended }
  }

  fn resume(edit self) -> Speaker.resume {
    @is_allowed = not @is_broken
    :ok
  }

  fn play_note(self, _pitch: F64, _delay: F64) {}
}

// The chimes that have been played, each known by its first note.
pub fn chimes() -> List<Chime> {
  Speaker.play_note.calls
    .filter(call => call.args.delay == 0.0)
    .map(call => chime_at(call.args.pitch.to_int_clamped()))
}

// The chimes other than pips.
pub fn calls() -> List<Text> {
  chimes().filter(chime => chime != :pip).map(chime => "{chime.name}")
}

table chime_at(pitch: Int) -> Chime {
  660  => :pip
  990  => :go
  784  => :flip
  1175 => :done
  523  => :missed
  else => panic("no chime starts on that note")
}

pub shared type FakeBacklight { pub is_kept_on: Bool = false }

pub FakeBacklight is Backlight {
  fn keep_on(edit self) -> Backlight.keep_on {
    @is_kept_on = true
    :ok
  }

  fn let_go(edit self) -> Backlight.let_go {
    @is_kept_on = false
    :ok
  }
}

pub shared type FakeJumps { pub so_far: Duration = 0s }

pub FakeJumps is Jumps {
  fn total(self) -> Duration { @so_far }
}

// While a device sleeps, its clock goes on and its timers don't. The page then gets a quarter of a
// second to notice.
pub fn sleep_for(time: Duration) {
  Jumps.so_far += time
  wait(250ms)
}

// Lets a mishap befall the page, now and then: a reload, a sleep or a clock that's set back.
// Returns the time that really went by, which is a quarter of a second unless the device slept.
pub fn glance_again(tab: BrowserTab, edit rng: random.Rng) -> Duration {
  jump = 1ms * rng.below([2000, 20_000, 200_000][rng.below(3)])
  var slept = 0s
  match rng.below(100) {
    0 => tab.reload()
    1..=3 => slept = jump
    4 | 5 => Jumps.so_far -= jump
    else => {}
  }

  sleep_for(slept)
  slept + 250ms
}

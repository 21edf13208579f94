// Nothing that the cook makes is lost.
import test_tabs { BrowserTab, css, open_blank_tab, open_tab, wait }
import ./helpers {
  FakeJumps, FakeSpeaker, chosen_settings, drag, open_blank_page, open_two_lines, paper,
  pour_golden, press_after, said, said_around, shade_at, sleep_for, start_timer, start_waiting,
}
import ./state/speaker { Speaker }
import ./state/wall_clock { Jumps }

with test_tabs

// A test can't kill its browser, so it looks for the one area that's known to outlast that.
test "the drawing is saved where a killed browser can't lose it" {
  tab = open_blank_page()
  drag(tab, [(80, 0), (100, 0)])
  expect (tab.stored(:unsent, "drawing") else "").contains(`{"x":800,"y":0}`)
}

test "a drawing and settings from an earlier release are carried on with" {
  tab = open_blank_tab()
  tab.store(:local, "drawing", `{"strokes":[{"shade":"brown","points":[{"x":900,"y":0}]}]}`)
  tab.store(:local, "settings", `{"line_width":7}`)
  tab.visit("/")
  drag(tab, [(-90, 0)])
  tab.click("Lace")
  tab.reload()
  expect shade_at(tab, paper, 90, 0) == "brown" and shade_at(tab, paper, -90, 0) == "dark"
  expect tab.is_visible("Line: 7 mm") and tab.attribute("Lace", "aria-pressed") == "true"
}

test "settings from before the backing had a shade open with Pale, and with all else as it was" {
  tab = open_tab("/")
  earlier = `{"line_width":5,"backing":"round","pace":"quick","heat":{"pale_bar":1,"dark_bar":5},"guidance":"wait_for_me"}`
  tab.store(:unsent, "settings", earlier)
  tab.reload()
  expect chosen_settings(tab) == ["Round", "Pale", "Quick"]
  tab.click("Golden backing")
  expect tab.stored(:unsent, "settings")
    == earlier.replace(`"pace"`, `"backing_shade":"golden","pace"`)
}

test "a saved backing that's dark gives way to the default" {
  tab = open_tab("/")
  tab.store(:unsent, "settings", `{"backing_shade":"dark"}`)
  tab.reload()
  expect tab.attribute("Pale backing", "aria-pressed") == "true"
}

// The two lines under Wait for me, pressed at 3 seconds and paused at 100. Released pages have
// saved just this text, so don't bring it up to date.
const paused_timer = `{"dish":{"portrait":[{"strokes":[`
  + `{"shade":"dark","points":[{"x":400,"y":-620},{"x":400,"y":630}],"is_filled":false},`
  + `{"shade":"golden","points":[{"x":400,"y":0},{"x":650,"y":0}],"is_filled":false}]},`
  + `{"line_width":4,"backing":"lace","backing_shade":"pale","pace":"steady",`
  + `"heat":{"pale_bar":2,"dark_bar":9},"guidance":"wait_for_me"}]},`
  + `"watch":{"paused":100000},"called":1,"phase":"under_way","delays":[],`
  + `"poured":[{"start":0,"end":3000}]}`

test "a timer is saved in the form that released pages read" with Jumps = FakeJumps {} {
  set_time_limit(120s)
  tab = start_waiting(open_two_lines())
  press_after(tab, 3s)
  sleep_for(96_750ms)
  tab.click("Pause")
  expect tab.stored(:tab, "stove") == paused_timer
}

test "a paused timer that a released page saved goes on from its press"
    with Speaker = FakeSpeaker { is_allowed: true } {
  set_time_limit(240s)
  tab = open_blank_tab()
  tab.store(:tab, "stove", paused_timer)
  tab.visit("/")
  expect said(tab) == "Paused, 0:42"
  tab.click("Resume")
  expect said_around(tab, 42s) == ("Wait, 0:01", pour_golden)
  press_after(tab, 1s)
  expect said_around(tab, 130s) == ("Wait, 0:01", "Flip!, 0:45")
}

test "a run that an earlier release began goes on, and then keeps count of its calls"
    with Speaker = FakeSpeaker {}, Jumps = FakeJumps {} {
  tab = open_tab("/")
  zero = Clock.now().ms() - 40_500
  tab.store(:tab, "stove", `{"dish":"test_strip","watch":{"running":` + "{zero}\}\}")
  tab.reload()
  expect said(tab) == "Wait, 0:20"
  sleep_for(30s)
  expect tab.texts(css("h1")) == ["This strip is spoiled"]
}

test "a run that was held at a missed pour before there was Wait for me still carries on"
    with Speaker = FakeSpeaker {}, Jumps = FakeJumps {} {
  tab = start_timer(open_two_lines())
  wait(20s)
  sleep_for(180s)
  saved = tab.stored(:tab, "stove") else ""
  earlier = saved
    .replace(`,"guidance":"keep_time"`, "")
    .replace(`,"backing_shade":"pale"`, "")
    .replace(`,"delays":[],"poured":[]`, "")
  expect earlier.ends_with(`"called":1,"phase":"missed"}`)
    and not earlier.contains("guidance")
    and not earlier.contains("backing_shade")
  tab.store(:tab, "stove", earlier)
  tab.reload()
  tab.click("Carry on")
  wait(5s)
  expect said(tab) == "Pour the golden strokes, 1 of 1" and not tab.is_visible("Poured")
}

test "a slip onto a sample doesn't cost the cook a portrait, even if the page is then reloaded" {
  tab = open_blank_page()
  drag(tab, [(90, 0), (100, 0)])
  tab.click("Note")
  tab.reload()
  expect shade_at(tab, paper, 95, 0) == "dark"
}

const their_dot = `{"x":900,"y":0}`
const their_drawing = `{"strokes":[{"shade":"brown","points":[{"x":900,"y":0}]}]}`

// A tab that's frozen, or is in the back/forward cache, isn't told what other tabs save.
test "a stroke in a tab that was asleep is added to what another tab drew meanwhile" {
  tab = open_blank_page()
  tab.store(:unsent, "drawing", their_drawing, is_heard: false)
  drag(tab, [(-90, 0)])
  tab.reload()
  expect shade_at(tab, paper, 90, 0) == "brown" and shade_at(tab, paper, -90, 0) == "dark"
}

// One thing that the cook can do to the drawing or the settings.
type Deed =
  | click(button: Text)
  | sweep(tool: Text)
  | press(keys: Text)
  | widen
  | pick(bar: Text)
  | keep_time

// The buttons are read from the page, so that a new one is tried too. These don't stay on it.
const ways_out = ["Trace a photo", "Save picture", "Watch it cook"]

fn all_deeds(tab: BrowserTab) -> List<Deed> {
  buttons = tab.texts(css("main button")).filter(label => not ways_out.any(it => it == label))
  others: List<Deed> = [
    // These three have the same text as the pencil's shades, and Lace disables them.
    :click("Round"),
    :click("Pale backing"),
    :click("Golden backing"),
    :click("Brown backing"),
    :sweep("Line"),
    :keep_time,
    :sweep("Patch"),
    :sweep("Eraser"),
    :press("ctrl+z"),
    :press("ctrl+shift+z"),
    :widen,
    :pick("Pale bar 4"),
    :pick("Dark bar 7"),
  ]
  buttons.map(label => Deed.click(label)) + others
}

fn perform(tab: BrowserTab, deed: Deed) {
  match deed {
    :click(button) => if tab.is_enabled(button) { tab.click(button) }
    :sweep(tool) => {
      tab.click(tool)
      drag(tab, [(10, -10), (10, 10)])
    }
    :press(keys) => tab.press(keys)
    :widen => tab.type("The width of your bottle's line", "7")
    :pick(bar) => {
      tab.click("Test strip")
      tab.click(bar)
      tab.click("Draw")
    }
    :keep_time => {
      tab.click("Cook")
      tab.click("Keep time")
      tab.click("Draw")
    }
  }
}

fn answer(tab: BrowserTab, button: Str) {
  if tab.is_visible(css("dialog")) { tab.click(button) }
}

test "whatever the cook does is saved where a killed browser can't lose it" {
  set_time_limit(120s)
  tab = open_tab("/")
  for deed in all_deeds(tab) {
    perform(tab, deed)
    answer(tab, "Replace it")
  }

  expect tab.stored_keys(:local) == [] and tab.stored_keys(:unsent) == ["drawing", "settings"]
}

const their_settings = `{"line_width":5,"backing":"lace","backing_shade":"brown","pace":"quick","heat":{"pale_bar":1,"dark_bar":5},"guidance":"wait_for_me"}`

// The tab has a step to undo and one to redo when it misses a new drawing and new settings.
fn miss_their_saves(tab: BrowserTab) {
  tab.store(:unsent, "settings", `{}`)
  tab.click("Line")
  drag(tab, [(10, 0)])
  drag(tab, [(10, 40)])
  tab.press("ctrl+z")

  tab.store(:unsent, "drawing", their_drawing, is_heard: false)
  tab.store(:unsent, "settings", their_settings, is_heard: false)
}

fn is_saved(tab: BrowserTab, key: Str, text: Str) -> Bool {
  (tab.stored(:unsent, key) else "").contains(text)
}

test "no deed in a tab that was asleep loses another tab's work, or changes a second setting" {
  set_time_limit(240s)
  tab = open_blank_page()
  harmful = all_deeds(tab).filter(deed => {
    miss_their_saves(tab)
    perform(tab, deed)
    answer(tab, "Replace it")

    // A fresh start does replace their drawing, but Undo has to bring it back.
    if not is_saved(tab, "drawing", their_dot) { tab.press("ctrl+z") }
    not is_saved(tab, "drawing", their_dot)
      or their_settings.split(',').list().count(it => not is_saved(tab, "settings", it)) > 1
  })

  expect harmful == []
}

test "with the browser's storage full, changes still add up, and are saved once there's room" {
  tab = open_blank_page()
  tab.set_storage_full(true)
  drag(tab, [(-90, 0)])
  drag(tab, [(90, 0)])
  drag(tab, [(0, 90)])
  tab.click("Undo")
  tab.click("Lace")
  tab.set_storage_full(false)
  drag(tab, [(0, -90)])
  tab.click("Quick")
  tab.reload()
  expect [(-90, 0), (90, 0), (0, 90), (0, -90)].map(((x, y)) => shade_at(tab, paper, x, y))
    == ["dark", "dark", "bare", "dark"]
  expect chosen_settings(tab) == ["Lace", "Pale", "Quick"]
}

test "no deed takes a stroke that it didn't touch out of the saved drawing, without asking" {
  set_time_limit(120s)
  tab = open_tab("/")
  harmful = all_deeds(tab).filter(deed => {
    // This tab still shows the sample, so it has to look at what's saved.
    tab.store(:unsent, "drawing", none)
    tab.store(:unsent, "drawing", their_drawing, is_heard: false)
    perform(tab, deed)
    answer(tab, "Keep it")
    not is_saved(tab, "drawing", their_dot)
  })

  expect harmful == []
}

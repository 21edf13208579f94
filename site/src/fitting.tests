// That each screen fits the device.
import test_tabs { BoundingBox, BrowserTab, css, open_tab, role, wait }
import ./helpers {
  FakeJumps, FakeSpeaker, draw, open_touch_screen, open_two_lines, plate, press_after, said,
  sleep_for, start_strip, start_timer, start_waiting, warning,
}
import ./state/speaker { Speaker }
import ./state/wall_clock { Jumps }

with test_tabs, Speaker = FakeSpeaker {}, Jumps = FakeJumps {}

fn is_on_screen(box: BoundingBox, width: Int, height: Int) -> Bool {
  box.x >= 0.0
    and box.y >= 0.0
    and box.x + box.width <= F64(width)
    and box.y + box.height <= F64(height)
}

// All of the guide is on the screen, and no part of it is over another.
fn expect_it_to_fit(tab: BrowserTab, width: Int, height: Int) {
  parts = tab.bounding_boxes(css("canvas, section :is(h1, p, progress, button)"))
  is_apart = parts.all(part => parts.count(other => other.overlaps(part)) <= 1)
  is_shown = parts.all(part => is_on_screen(part, width, height))
    and is_on_screen(tab.bounding_box(css("main")), width, height)
    and not tab.overflows_horizontally(css("html, section, h1, p, button"))
  fault = if not is_shown { "cut off" } else if not is_apart { "overlapping" } else { "" }
  expect "{width} by {height}: {fault}" == "{width} by {height}: "
}

test "all of the guide fits the screen, and Poured is the largest button and never moves" {
  set_time_limit(240s)
  (width, height) = each((390, 800), (360, 640), (800, 390), (1280, 800))
  tab = start_waiting(open_two_lines())
  tab.resize(width, height)
  place = tab.bounding_box("Poured")
  for step in ["wait", "Poured", "sleep", "sleep", "Pause", "Resume", "Poured"] {
    match step {
      "wait" => wait(3s)
      "sleep" => sleep_for(140s)
      else => tab.click(step)
    }

    expect (step, tab.bounding_box("Poured")) == (step, place)
    expect tab.bounding_boxes(css("canvas, h1, p, button"))
      .all(box => is_on_screen(box, width, height))
    expect tab.bounding_box(css("main")).height <= F64(height)
  }

  expect warning(tab) == "Cooking too far: dark and golden"
  expect tab.bounding_boxes(css(".controls button"))
    .all(box => box.width < place.width and box.height < place.height)
}

test "sideways on a small phone, Poured is in one place from the count-in to the last wait" {
  set_time_limit(240s)
  (width, height) = each((667, 375), (640, 360))
  tab = start_timer(open_touch_screen(width, height), guidance: "Wait for me")
  place = tab.bounding_box("Poured")
  for pour in 0..=22 {
    for step in if pour == 0 { ["", "Pause", "Resume"][..] } else { ["sleep", "Poured"][..] } {
      match step {
        "" => {}
        "sleep" => sleep_for(200s)
        "Poured" => press_after(tab, 400ms)
        else => tab.click(step)
      }

      expect_it_to_fit(tab, width, height)
      expect tab.bounding_box("Poured") == place
    }
  }

  expect tab.is_visible("Next: flip!") and warning(tab) != ""
}

// Sleeps through each wait, and carries on after the pour that this misses.
fn hurry_on(tab: BrowserTab) {
  if tab.count("Carry on") == 0 { return sleep_for(10m) }
  tab.click("Carry on")
  sleep_for(4750ms)
}

test "sideways on a small phone, Keep time fits too, also at a missed pour and the flip" {
  set_time_limit(240s)
  (width, height) = each((667, 375), (640, 360))
  tab = start_timer(open_touch_screen(width, height), guidance: "Keep time")
  while not said(tab).starts_with("Flip!") {
    expect_it_to_fit(tab, width, height)
    hurry_on(tab)
  }

  expect_it_to_fit(tab, width, height)
}

// Each is tried both ways round. They have the smallest, the squarest and the longest shapes, and
// those on each side of where the styles change.
const sizes: List<(Int, Int)> = [
  (640, 360), (640, 640), (641, 640), (667, 375), (700, 479), (740, 360), (800, 600), (844, 390),
  (900, 480), (1024, 768), (1280, 800), (1920, 360), (1920, 1080),
]

// Returns Poured's place on each size of screen, if it shows.
fn expect_it_to_fit_every_size(tab: BrowserTab) -> List<BoundingBox> {
  var places = List<BoundingBox>()
  for (width, height) in sizes.flat_map(((a, b)) => [(a, b), (b, a)]) {
    tab.resize(width, height)
    expect_it_to_fit(tab, width, height)
    if tab.count("Poured") > 0 { places.push(tab.bounding_box("Poured")) }
  }

  places
}

// Its patch has the longest name and hint, and each of its shades can cook too far.
fn open_a_wordy_drawing() -> BrowserTab {
  tab = open_touch_screen(1280, 800)
  tab.click("Blank page")
  draw(tab, "Dark", [(0, -50), (0, 50)])
  draw(tab, "Brown", [(0, 0), (50, 0)])
  tab.click("Patch")
  draw(tab, "Golden", [(0, 20), (30, 20), (0, 40)])
  tab
}

test "whatever Wait for me says, it fits every size of screen, and Poured keeps its place" {
  set_time_limit(240s)
  tab = start_timer(open_a_wordy_drawing(), guidance: "Wait for me")
  places = expect_it_to_fit_every_size(tab)
  for _ in 0..4 {
    sleep_for(10m)
    sleep_for(10m)
    expect expect_it_to_fit_every_size(tab) == places
    tab.click("Poured")
  }

  expect warning(tab) == "Cooking too far: dark, brown, golden and pale"
  expect expect_it_to_fit_every_size(tab) == places
  tab.click("Pause")
  expect expect_it_to_fit_every_size(tab) == places
  tab.click("Resume")
  sleep_for(10m)
  expect said(tab) == "Flip!, 0:45" and expect_it_to_fit_every_size(tab) == []
}

test "whatever Keep time or a test strip says, it fits every size of screen" {
  set_time_limit(240s)
  tab = start_timer(open_a_wordy_drawing(), guidance: "Keep time")
  while not said(tab).starts_with("Done") {
    hurry_on(tab)
    _ = expect_it_to_fit_every_size(tab)
  }

  tab.click("Finish")
  _ = start_strip(tab)
  sleep_for(1m)
  expect tab.is_visible("This strip is spoiled")
  _ = expect_it_to_fit_every_size(tab)
}

test "on a touch screen that's 320 wide, no screen scrolls sideways" {
  tab = open_touch_screen(320, 568)
  for screen in ["Draw", "Rehearse", "Test strip", "Cook", "Start the timer"] {
    tab.click(screen)
    expect (screen, tab.overflows_horizontally(css("html"))) == (screen, false)
  }
}

test "a phone fits each screen, and each button that leads on shows the next one from its top" {
  tab = open_tab("/")
  tab.resize(360, 640)
  for button in [
    "Watch it cook",
    "Take it to the stove",
    "Check yours with a test strip.",
    "Time a test strip",
  ] {
    expect not tab.overflows_horizontally(css("html"))
    tab.click(button)
    expect tab.bounding_box(css("canvas")).y >= 0.0
  }

  stop = tab.bounding_box("Stop")
  expect stop.y + stop.height <= 640.0 and not tab.overflows_horizontally(css("html"))
}

test "a laptop shows the plate, the settings and the way on at once, and a phone cuts nothing off" {
  set_time_limit(120s)
  tab = open_tab("/")
  tab.resize(1280, 800)
  for target in [plate, role(:group, "Backing shade"), "Watch it cook"] {
    box = tab.bounding_box(target)
    expect box.y >= 0.0 and box.y + box.height <= 800.0
  }

  expect tab.bounding_box(css("html")).height <= 800.0
  tab.resize(390, 800)
  expect not tab.overflows_horizontally(css("html"))
  expect not tab.overflows_horizontally(role(:group, "Backing shade"))
  expect tab.bounding_boxes(css(".setting *"))
    .all(box => box.x >= 0.0 and box.x + box.width <= 390.0)
}

test "no screen scrolls sideways at any width from 320 up, with a touch screen or without" {
  set_time_limit(240s)
  tab = if each(true, false) { open_touch_screen(320, 568) } else { open_tab("/") }

  // A hot pan brings every screen its warnings.
  tab.click("Test strip")
  tab.click("Dark bar 2")
  for screen in ["Draw", "Rehearse", "Test strip", "Cook", "Start the timer", "Pause"] {
    tab.click(screen)
    for width in [320, 359, 360, 390, 479, 480, 568, 640, 641, 832, 833, 992, 993] {
      for height in [360, 800] {
        tab.resize(width, height)
        expect (screen, width, tab.overflows_horizontally(css("html"))) == (screen, width, false)
      }
    }
  }
}

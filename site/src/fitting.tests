// That each screen fits the device.
import test_tabs { BrowserTab, css }
import ./helpers {
  FakeJumps, FakeSpeaker, is_on_screen, open_touch_screen, press_after, said, sleep_for, warning,
}
import ./state/speaker { Speaker }
import ./state/wall_clock { Jumps }

with test_tabs, Speaker = FakeSpeaker {}, Jumps = FakeJumps {}

fn start(tab: BrowserTab, guidance: Str) {
  tab.click("Cook")
  tab.click(guidance)
  tab.click("Start the timer")
}

// All of the guide is on the screen, and no part of it is over another.
fn expect_it_to_fit(tab: BrowserTab, width: Int, height: Int) {
  parts = tab.bounding_boxes(css("canvas, section :is(h1, p, progress, button)"))
  is_apart = parts.all(part => parts.count(other => other.overlaps(part)) <= 1)
  is_shown = parts.all(part => is_on_screen(part, width, height))
    and is_on_screen(tab.bounding_box(css("main")), width, height)
    and not tab.overflows_horizontally(css("html, section, h1, p, button"))
  expect (width, height, said(tab), is_shown, is_apart) == (width, height, said(tab), true, true)
}

test "sideways on a small phone, Poured is in one place from the count-in to the last wait" {
  set_time_limit(240s)
  (width, height) = each((667, 375), (640, 360))
  tab = open_touch_screen(width, height)
  start(tab, "Wait for me")
  place = tab.bounding_box("Poured")
  for pour in 0..=22 {
    for step in if pour == 0 { ["", "Pause", "Resume"][..] } else { ["sleep", "Poured"][..] } {
      match step {
        "" => {}
        "sleep" => sleep_for(200s)
        "Poured" => press_after(tab, 250ms)
        else => tab.click(step)
      }

      expect_it_to_fit(tab, width, height)
      expect tab.bounding_box("Poured") == place
    }
  }

  expect tab.is_visible("Next: flip!") and warning(tab) != ""
}

// Sleeps through each wait, and carries on after the pour that this misses.
fn hurry_on(tab: BrowserTab) {
  if tab.count("Carry on") == 0 { return sleep_for(10m) }
  tab.click("Carry on")
  sleep_for(4750ms)
}

test "sideways on a small phone, Keep time fits too, also at a missed pour and the flip" {
  set_time_limit(240s)
  (width, height) = each((667, 375), (640, 360))
  tab = open_touch_screen(width, height)
  start(tab, "Keep time")
  while not said(tab).starts_with("Flip!") {
    expect_it_to_fit(tab, width, height)
    hurry_on(tab)
  }

  expect_it_to_fit(tab, width, height)
}

test "on a touch screen that's 320 wide, no screen scrolls sideways" {
  tab = open_touch_screen(320, 568)
  for screen in ["Draw", "Rehearse", "Test strip", "Cook", "Start the timer"] {
    tab.click(screen)
    expect (screen, tab.overflows_horizontally(css("html"))) == (screen, false)
  }
}

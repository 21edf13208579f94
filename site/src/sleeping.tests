// The guide when the device sleeps, or its clock is set. The first pour is 5 seconds after Start.
import random
import test_tabs { BrowserTab, css, open_tab, wait }
import ./helpers {
  FakeBacklight, FakeJumps, FakeSpeaker, calls, chimes, glance_again, mark_at, open_dark_cross,
  open_quick_lines, open_two_lines, outlook, said, sleep_for, start_strip, start_timer,
}
import ./state/backlight { Backlight }
import ./state/speaker { Speaker }
import ./state/wall_clock { Jumps }

with test_tabs, Speaker = FakeSpeaker {}, Backlight = FakeBacklight {}, Jumps = FakeJumps {}

test "a pour that was slept through stops the guide, and is called after Carry on" {
  set_time_limit(120s)
  tab = start_timer(open_two_lines())
  wait(20s)
  tab.focus("Sound")
  sleep_for(180s)
  expect said(tab) == "Missed a pour, 0:53" and tab.has_text(css(".hint"), "will come out darker")
  expect [mark_at(tab, -40, 30), mark_at(tab, -58, 0)] == ["poured", "next"]
  expect tab.texts(css(".controls button")) == ["Carry on", "Stop", ""]
  expect tab.is_focused("Carry on")
  expect outlook(tab) == ["Next: pour the golden strokes"]

  wait(10s)
  tab.reload()
  expect said(tab) == "Missed a pour, 1:03" and mark_at(tab, -58, 0) == "next"
  expect calls() == ["go", "missed"] and Backlight.is_kept_on

  tab.press("enter")
  expect said(tab) == "Get ready, 0:05" and tab.is_focused("Pause")
  wait(4990ms)
  expect said(tab) == "Get ready, 0:01"
  wait(20ms)
  expect said(tab) == "Pour the golden strokes, 1 of 1"
  wait(130_480ms)
  expect said(tab) == "Wait, 0:01"
  wait(20ms)
  expect said(tab) == "Flip!, 0:45" and calls() == ["go", "missed", "go", "flip"]
}

test "a pour that's missed while the page is unloaded is found when it loads" {
  tab = start_timer(open_two_lines())
  wait(20s)
  Jumps.so_far += 180s
  tab.reload()
  expect said(tab) == "Missed a pour, 0:53" and calls() == ["go", "missed"]
}

test "a press of Pause just as the device wakes doesn't hide a missed pour" {
  tab = start_timer(open_two_lines())
  wait(20s)
  Jumps.so_far += 180s
  tab.click("Pause")
  expect said(tab) == "Missed a pour, 0:53" and tab.is_focused("Carry on")
}

test "a reload during a pour doesn't call it again" {
  tab = start_timer(open_two_lines())
  wait(6s)
  tab.reload()
  expect said(tab) == "Pour the dark strokes, 1 of 1" and calls() == ["go"]
}

test "a sleep in which nothing fell due changes nothing" {
  set_time_limit(120s)
  tab = start_timer(open_two_lines())
  wait(20s)
  sleep_for(85s)
  expect said(tab) == "Wait, 0:42"
  wait(172_240ms)
  expect said(tab) == "Wait, 0:01"
  wait(20ms)
  expect said(tab) == "Flip!, 0:45" and calls() == ["go", "go", "flip"]
}

test "a device that wakes just before a short pour still calls it" {
  tab = start_timer(open_two_lines())
  wait(20_010ms)
  sleep_for(126_980ms)
  expect said(tab) == "Pour the golden strokes, 1 of 1" and calls() == ["go", "go"]
}

test "a flip that was slept through is called at once, and the back gets its 45 seconds" {
  set_time_limit(120s)
  tab = start_timer(open_two_lines())
  wait(155s)
  sleep_for(180s)
  expect said(tab) == "Flip!, 0:45" and calls() == ["go", "go", "flip"]
  wait(44_700ms)
  expect said(tab) == "Flip!, 0:01"
  wait(310ms)
  expect said(tab) == "Done, 0:00"
}

test "a flip that was called isn't called again after a sleep" {
  set_time_limit(120s)
  tab = start_timer(open_two_lines())
  wait(285s)
  sleep_for(50s)
  expect said(tab) == "Done, 0:00" and calls() == ["go", "go", "flip", "done"]
}

test "a count-in that goes back over a pour doesn't call it again" {
  set_time_limit(120s)
  tab = start_timer(open_dark_cross())
  wait(6s)
  sleep_for(19s)
  expect said(tab) == "Missed a pour, 0:16"

  tab.click("Carry on")
  wait(10ms)
  for left in [5, 4, 3, 2, 1] {
    expect said(tab) == "Get ready, 0:0{left}"
    expect [mark_at(tab, -40, 50), mark_at(tab, 0, 0)] == ["poured", "next"]
    wait(1s)
  }

  expect said(tab) == "Pour the dark strokes, 2 of 2"
  wait(272_480ms)
  expect said(tab) == "Wait, 0:01"
  wait(20ms)
  expect said(tab) == "Flip!, 0:45" and calls() == ["go", "missed", "go", "flip"]
}

test "when the clock is set back, the timer goes on from where it was" {
  set_time_limit(120s)
  tab = start_timer(open_two_lines())
  wait(15s)
  Jumps.so_far -= 1m
  wait(250ms)
  expect said(tab) == "Wait, 2:12"
  wait(131_740ms)
  expect said(tab) == "Wait, 0:01" and calls() == ["go"]
  wait(20ms)
  expect said(tab) == "Pour the golden strokes, 1 of 1" and calls() == ["go", "go"]
}

test "in every state of the timer, a clock that's set back changes nothing" {
  set_time_limit(120s)
  tab = start_timer(open_two_lines())
  var seen = List<Text>()
  for step in ["wait", "reload", "Pause", "Resume", "sleep", "reload", "Carry on", "wait"] {
    wait(8s)
    Jumps.so_far -= 1h
    match step {
      "wait" => wait(250ms)
      "reload" => tab.reload()
      "sleep" => {
        wait(250ms)
        sleep_for(3m)
      }
      else => tab.click(step)
    }

    seen.push(said(tab))
  }

  expect seen == [
    "Wait, 2:19",
    "Wait, 2:11",
    "Paused, 2:03",
    "Wait, 2:03",
    "Missed a pour, 1:05",
    "Missed a pour, 1:13",
    "Get ready, 0:05",
    "Wait, 2:08",
  ]
}

test "a missed bar spoils a strip, which leaves the bars that were picked" {
  set_time_limit(120s)
  tab = start_strip(open_tab("/"), bars: ["Pale bar 3"])
  wait(15s)
  sleep_for(30s)
  expect tab.texts(css("h1")) == ["This strip is spoiled"]
  wait(10m)
  tab.reload()
  expect tab.texts(css("h1")) == ["This strip is spoiled"]
  expect calls() == ["go", "missed"] and not Backlight.is_kept_on
  expect tab.texts(css(".controls button")) == ["Finish", ""] and tab.is_focused("Finish")
  tab.click("Finish")
  expect tab.texts(css(".picker [aria-pressed=true]")) == ["3", "9"]
}

test "a strip goes on after a sleep between two bars" {
  tab = start_strip(open_tab("/"), bars: ["Pale bar 3"])
  wait(15s)
  sleep_for(10s)
  expect said(tab) == "Wait, 0:10"
  wait(10s)
  expect said(tab) == "Pour a bar, 2 of 10"
}

// A strip is flipped at 301.9 seconds.
test "a strip's flip can be up to 15 seconds late" {
  set_time_limit(120s)
  (asleep, headline) = each((36s, "Flip!"), (37s, "This strip is spoiled"))
  tab = start_strip(open_tab("/"), bars: ["Pale bar 3"])
  wait(285s)
  sleep_for(asleep)
  expect tab.texts(css("h1")) == [headline]
}

// The guide's headline, and whether the browser then asks before a reload.
fn try_reload(tab: BrowserTab) -> (Text, Bool) {
  (headline, before) = (tab.texts(css("h1")).join(""), tab.browser_messages().size)
  tab.reload()
  (headline, tab.browser_messages().size > before)
}

test "the browser asks before a reload, from the start of a timer until it's done" {
  set_time_limit(120s)
  tab = start_timer(open_two_lines())
  expect try_reload(tab) == ("Get ready", true)
  wait(20s)
  expect try_reload(tab) == ("Wait", true)
  tab.click("Pause")
  expect try_reload(tab) == ("Paused", true)
  tab.click("Resume")
  sleep_for(3m)
  expect try_reload(tab) == ("Missed a pour", true)
  tab.click("Carry on")
  wait(5100ms)
  expect try_reload(tab) == ("Pour the golden strokes", true)
  sleep_for(3m)
  expect try_reload(tab) == ("Flip!", true)
  sleep_for(45s)
  expect try_reload(tab) == ("Done", false) and try_reload(tab) == ("Done", false)
}

test "it doesn't ask before a timer starts, or once one is stopped or spoiled" {
  tab = open_two_lines()
  expect try_reload(tab) == ("Pancake Portrait Timer", false)
  _ = start_timer(tab)
  tab.click("Stop")
  tab.click("Stop it")
  expect try_reload(tab) == ("Pancake Portrait Timer", false)

  other = start_strip(open_tab("/"), bars: ["Pale bar 3"])
  expect try_reload(other) == ("Get ready", true)
  sleep_for(1m)
  expect try_reload(other) == ("This strip is spoiled", false)
}

// What the guide said at a chime to pour or flip, and how long after the start that really was.
data Call { words: Text, time: Duration }

// The cook glances at the guide four times a second, and carries on whenever it asks.
fn cook_with_mishaps(seed: Int) -> List<Call> {
  tab = start_timer(open_quick_lines(), guidance: "Keep time")
  var rng = random.new(seed), time = 0s, heard = List<Call>()
  while said(tab) != "Done, 0:00" {
    if tab.count("Carry on") > 0 { tab.click("Carry on") }
    time += glance_again(tab, edit rng)
    for _ in heard.size..chimes().count(chime => chime is :go | :flip) {
      heard.push(Call { words: said(tab), time })
    }
  }

  heard
}

test "whatever the clock does, each pour is called once and in order, and cooks before the flip" {
  set_time_limit(240s)
  heard = cook_with_mishaps(each(0..8))
  expect heard.map(call => call.words) == [
    "Pour the dark strokes, 1 of 2",
    "Pour the dark strokes, 2 of 2",
    "Pour the golden strokes, 1 of 1",
    "Pour the pale strokes, 1 of 1",
    "Flip!, 0:45",
  ]

  // A call can be up to one glance older than the cook thinks.
  for i, needed in [60s, 60s, 40s, 30s] { expect heard[4].time - (heard[i].time - 250ms) >= needed }
}

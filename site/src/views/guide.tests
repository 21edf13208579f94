import test_tabs { BrowserTab, open_tab, wait }
import ../helpers {
  FakeSpeaker, chimes, draw, mark_at, open_backed_line, open_blank_page, open_two_lines, outlook,
  pan, pixel_at, said, shade_at, start_strip, start_timer,
}
import ../state/speaker { Chime, Speaker }

with test_tabs

test "the guide calls each pour, each wait and the flip on time" {
  set_time_limit(120s)
  tab = start_timer(open_two_lines())
  expect said(tab) == "Get ready, 0:05"
  wait(5200ms)
  expect said(tab) == "Pour the dark strokes, 1 of 1" and tab.is_visible("Follow the ring.")
  wait(135s)
  expect said(tab) == "Wait, 0:07"
  expect outlook(tab) == ["Next: pour the golden strokes", "Flip in 2:18"]
  wait(7s)
  expect said(tab) == "Pour the golden strokes, 1 of 1"
  wait(130s)
  expect said(tab) == "Wait, 0:01" and tab.is_visible("Loosen it all round with your spatula.")
  wait(500ms)
  expect said(tab) == "Flip!, 0:45"
  expect shade_at(tab, helpers.plate, 40, 30) == "dark"
    and shade_at(tab, helpers.plate, 55, 0) == "golden"
  wait(45s)
  expect said(tab) == "Done, 0:00"
  tab.click("Finish")
  expect tab.is_visible("Start the timer")
}

test "the pattern is a mirror image, and fills in behind the ring" {
  tab = start_timer(open_two_lines())
  wait(6250ms)
  expect [(-40, -30), (-40, 30), (-58, 0), (40, 30)].map(((x, y)) => mark_at(tab, x, y))
    == ["poured", "next", "later", "bare"]
}

test "the pattern has the width of the cook's own bottle" {
  tab = open_two_lines()
  tab.type("The width of your bottle's line", "8")
  _ = start_timer(tab)
  wait(10s)
  expect [40, 43, 46].map(x => mark_at(tab, -x, 30)) == ["poured", "poured", "bare"]
}

fn green_in_the_pan(tab: BrowserTab, x: Int, y: Int) -> Int {
  (across, down) = pixel_at(tab, pan, x, y)
  tab.color_at(pan, across, down).g
}

test "on the pattern, a poured dark line is dimmer than a pale one, and shows where they cross" {
  set_time_limit(240s)
  tab = open_blank_page()
  tab.click("Lace")
  draw(tab, "Dark", [(40, -62), (40, 63)])
  draw(tab, "Pale", [(20, 0), (70, 0)])
  _ = start_timer(tab)
  wait(225s)
  expect said(tab) == "Wait, 0:53"
  expect [(-40, 30), (-40, 0), (-60, 0)].map(((x, y)) => green_in_the_pan(tab, x, y))
    == [169, 169, 218]
}

test "a brown backing in the pattern hides neither the picture nor the strokes that follow it" {
  set_time_limit(120s)
  tab = open_backed_line("Brown")
  draw(tab, "Golden", [(10, 20), (40, 20)])
  draw(tab, "Pale", [(10, -20), (40, -20)])
  _ = start_timer(tab)
  wait(85s)
  expect tab.is_visible("Next: pour the golden strokes")
  expect [20, -20, 0].map(y => mark_at(tab, -30, y)) == ["next", "later", "poured"]
  expect green_in_the_pan(tab, 0, 0) < green_in_the_pan(tab, -30, 0) - 30
}

// The ring is the only blue in the pan, and passes 6 mm to each side of the nozzle.
fn is_ringed(tab: BrowserTab, x: Int, y: Int) -> Bool {
  [(6, 0), (-6, 0), (0, 6), (0, -6)].all(((right, lower)) => {
    (across, down) = pixel_at(tab, pan, x + right, y + lower)
    color = tab.color_at(pan, across, down)
    color.b > color.r + 100
  })
}

test "the ring waits where a line was begun, runs along it, and goes on to the next" {
  tab = start_timer(open_two_lines())
  wait(1s)
  expect is_ringed(tab, -40, -62)
  wait(4500ms)
  expect is_ringed(tab, -40, -37) and not is_ringed(tab, -40, -62)
  wait(3s)
  expect is_ringed(tab, -40, 0) and not is_ringed(tab, -40, 63)
}

test "a pause holds the time, even through a reload, and Resume carries on from it" {
  tab = start_timer(open_two_lines())
  wait(17_200ms)
  tab.click("Pause")
  wait(1m)
  tab.reload()
  expect said(tab) == "Paused, 2:10"
  tab.click("Resume")
  wait(10s)
  expect said(tab) == "Wait, 2:00"
}

// The screen trails the clock by up to a second after a device wakes, so Pause can land at any
// time. A test's timers are never late, so this saves the pause. A test strip is flipped at 301.9
// seconds.
fn pause_a_strip_at(tab: BrowserTab, time: Int) {
  tab.store(:tab, "stove", `{"dish":"test_strip","watch":{"paused":` + "{time}\}\}")
  tab.reload()
}

test "a pause that lands just after the flip can be resumed, and the flip is called" {
  tab = open_tab("/")
  pause_a_strip_at(tab, 302_000)
  tab.click("Resume")
  expect said(tab) == "Flip!, 0:45"
}

test "in every part of a run, Enter resumes a paused timer from where it was"
    with Speaker = FakeSpeaker { is_allowed: true } {
  set_time_limit(120s)
  tab = open_tab("/")
  resumed = [-4000, 500, 11_900, 301_000, 311_900, 400_000].map(time => {
    pause_a_strip_at(tab, time)
    tab.press("enter")
    said(tab)
  })

  expect resumed == [
    "Get ready, 0:04",
    "Pour a bar, 1 of 10",
    "Wait, 0:19",
    "Wait, 0:01",
    "Flip!, 0:35",
    "Done, 0:00",
  ]
}

test "the timer keeps going while the tab is hidden or reloaded" {
  tab = start_timer(open_two_lines())
  tab.hide()
  wait(17_200ms)
  tab.show()
  tab.reload()
  wait(1s)
  expect said(tab) == "Wait, 2:09"
}

test "a new drawing in another tab doesn't change what's cooking" {
  tab = start_timer(open_two_lines())
  other = open_tab("/")
  other.click("Cat")
  other.click("Replace it")
  wait(5200ms)
  expect said(tab) == "Pour the dark strokes, 1 of 1"
}

// What the guide says over the next `seconds`, at a glance every five of them.
fn glances(tab: BrowserTab, seconds: Int) -> List<Text> {
  var seen = List<Text>()
  for _ in 0..seconds / 5 {
    wait(5s)
    seen.push("{said(tab)}, {outlook(tab).join(", ")}")
  }

  seen
}

// Any one of these would change the plan or the pancake, if the guide went by it.
fn change_every_setting(tab: BrowserTab) {
  tab.click("Careful")
  tab.click("Round")
  tab.type("The width of your bottle's line", "8")
  tab.click("Test strip")
  tab.click("Pale bar 1")
  tab.click("Dark bar 3")
}

test "new settings in another tab move no pour and change no color, even after a reload" {
  set_time_limit(120s)
  tab = start_timer(open_two_lines())
  change_every_setting(open_tab("/"))
  wait(200ms)
  expect glances(tab, 10) == [
    "Pour the dark strokes, 1 of 1, Next: wait, then pour the golden strokes, Flip in 4:33",
    "Wait, 2:17, Next: pour the golden strokes, Flip in 4:28",
  ]

  // The line is still 4 mm wide, and there's no backing.
  expect [40, 43].map(x => mark_at(tab, -x, 30)) == ["poured", "bare"]
  tab.reload()
  wait(132s)
  expect glances(tab, 10) == [
    "Pour the golden strokes, 1 of 1, Next: wait, then flip!, Flip in 2:11",
    "Wait, 2:06, Next: flip!, Flip in 2:06",
  ]

  wait(125s)
  expect said(tab) == "Wait, 0:01"
  wait(500ms)
  expect said(tab) == "Flip!, 0:45"
  expect [(40, 30), (55, 0), (50, 20)].map(((x, y)) => shade_at(tab, helpers.plate, x, y))
    == ["dark", "golden", "bare"]
}

test "two tabs time two pancakes, and pausing or stopping one leaves the other alone" {
  set_time_limit(120s)
  first = start_timer(open_two_lines())
  wait(10_200ms)
  second = open_tab("/")
  second.click("Test strip")
  second.click("Dark bar 2")
  _ = start_timer(second)
  wait(10_200ms)
  expect (said(first), said(second)) == ("Wait, 2:07", "Wait, 0:17")
  first.click("Pause")
  wait(5s)
  expect (said(first), said(second)) == ("Paused, 2:07", "Wait, 0:12")
  second.click("Stop")
  second.click("Stop it")
  first.reload()
  first.click("Resume")
  wait(5s)
  expect said(first) == "Wait, 2:02"
}

test "the next pancake goes by the settings that were changed meanwhile" {
  tab = start_timer(open_two_lines())
  open_tab("/").click("Careful")
  tab.click("Stop")
  tab.click("Stop it")
  tab.click("Start the timer")
  expect tab.is_visible("Flip in 4:35")
}

test "Stop asks first, and the timer runs on meanwhile" {
  tab = start_timer(open_two_lines())
  tab.click("Stop")
  wait(2100ms)
  tab.click("Keep cooking")
  expect said(tab) == "Get ready, 0:03"
  tab.click("Stop")
  tab.click("Stop it")
  tab.click("Start the timer")
  expect said(tab) == "Get ready, 0:05"
}

test "the guide goes by the cook's own test strip and pace, and chimes to the end"
    with Speaker = FakeSpeaker {} {
  set_time_limit(120s)
  tab = open_two_lines()
  tab.click("Quick")
  tab.click("Test strip")
  tab.click("Dark bar 2")
  _ = start_timer(tab)

  // The dark line takes 1.6 seconds and cooks for 60. The golden one cooks for 40.
  expect tab.is_visible("Flip in 1:02")
  wait(15s)
  expect said(tab) == "Wait, 0:12"
    and mark_at(tab, -40, 30) == "poured"
    and mark_at(tab, -58, 0) == "next"
  wait(97s)
  expect shade_at(tab, helpers.plate, 40, 30) == "dark"
    and shade_at(tab, helpers.plate, 55, 0) == "golden"
  pips: List<Chime> = [:pip, :pip, :pip]
  expect chimes() == pips + [:go] + pips + [:go] + pips + [:flip, :done]
}

test "dots, a patch, backings and a bridge each get one chime and one call, darkest first"
    with Speaker = FakeSpeaker {} {
  set_time_limit(120s)
  tab = open_blank_page()
  draw(tab, "Golden", [(-30, 0)])
  draw(tab, "Dark", [(0, 0)])
  draw(tab, "Dark", [(0, 0)])
  tab.click("Patch")
  draw(tab, "Brown", [(0, 0), (8, 0), (0, 8)])
  tab.click("Test strip")
  tab.click("Dark bar 2")
  _ = start_timer(tab)

  var called = List<Text>()
  for _ in 0..700 {
    wait(100ms)
    if chimes().count(chime => chime is :go | :flip) > called.size { called.push(said(tab)) }
  }

  expect called == [
    "Pour the dark strokes, 1 of 2",
    "Pour the dark strokes, 2 of 2",
    "Pour the brown strokes, 1 of 1",
    "Pour the golden strokes, 1 of 1",
    "Flood the backing, 1 of 2",
    "Flood the backing, 2 of 2",
    "Bridge the gaps, 1 of 1",
    "Flip!, 0:45",
  ]
}

test "a test strip's ten bars are called, and then it's flipped to show the bars that were picked"
    with Speaker = FakeSpeaker {} {
  set_time_limit(120s)
  tab = start_strip(open_tab("/"), bars: ["Pale bar 1", "Dark bar 7"])

  // After the count-in, the first bar takes 1.9 seconds and cooks for five minutes.
  wait(306_500ms)
  expect said(tab) == "Wait, 0:01"
  wait(500ms)
  expect said(tab) == "Flip!, 0:45"
  expect chimes().count(chime => chime == :go) == 10
  expect [1, 3, 5, 7].map(bar => shade_at(tab, helpers.plate, bar * 19 - 105, 0))
    == ["pale", "golden", "brown", "dark"]
}

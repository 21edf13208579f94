// The pancake that was really poured, under Keep time. The first pour is 5 seconds after Start.
import test_tabs { BrowserTab, wait }
import ./helpers { FakeJumps, green_at, plate, said, shade_at, sleep_for, start_cooking }
import ./state/wall_clock { Jumps }

with test_tabs, Jumps = FakeJumps {}

// The dark line, and then the golden one.
fn shades(tab: BrowserTab) -> List<Text> {
  [shade_at(tab, plate, 40, 30), shade_at(tab, plate, 55, 0)]
}

test "a late flip browns the guide's pancake, even after a reload, and not the plan's" {
  set_time_limit(120s)
  tab = start_cooking()
  wait(155s)
  sleep_for(195s)
  expect said(tab) == "Flip!, 0:45" and shades(tab) == ["dark", "brown"]
  tab.reload()
  expect shades(tab) == ["dark", "brown"]
  tab.click("Finish")
  tab.click("Draw")
  expect shades(tab) == ["dark", "golden"]
}

// The two screens' plates differ in size, so a place's pixel can differ by a little of the grain.
fn greens(tab: BrowserTab) -> List<Int> { [green_at(tab, 40, 30), green_at(tab, 55, 0)] }

test "a missed pour browns only what was in the pan" {
  set_time_limit(120s)
  tab = start_cooking()
  wait(20s)
  sleep_for(285s)
  tab.click("Carry on")
  wait(136s)
  real = greens(tab)
  tab.click("Finish")
  tab.click("Draw")
  planned = greens(tab)
  expect real[0] < planned[0] - 8 and (real[1] - planned[1]).abs() <= 3
}

test "with no sleep, the guide's pancake is the plan's" {
  set_time_limit(120s)
  tab = start_cooking()
  wait(278s)
  real = greens(tab)
  tab.click("Finish")
  tab.click("Draw")
  expect (real[0] - greens(tab)[0]).abs() <= 1 and (real[1] - greens(tab)[1]).abs() <= 3
}

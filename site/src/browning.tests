// The pancake that was really poured, under Keep time. The first pour is 5 seconds after Start.
import test_tabs { BrowserTab, open_tab, wait }
import ./helpers {
  FakeJumps, draw, green_at, open_blank_page, open_two_lines, plate, said, shade_at, sleep_for,
  start_timer, warning,
}
import ./state/wall_clock { Jumps }

with test_tabs, Jumps = FakeJumps {}

// The dark line, and then the golden one.
fn shades(tab: BrowserTab) -> List<Text> {
  [shade_at(tab, plate, 40, 30), shade_at(tab, plate, 55, 0)]
}

test "a late flip browns the guide's pancake, even after a reload, and not the plan's" {
  set_time_limit(120s)
  tab = start_timer(open_two_lines())
  wait(155s)
  sleep_for(195s)
  expect said(tab) == "Flip!, 0:45" and shades(tab) == ["dark", "brown"]
  expect warning(tab) == "Cooking too far: golden"
  tab.reload()
  expect shades(tab) == ["dark", "brown"] and warning(tab) == "Cooking too far: golden"
  tab.click("Finish")
  tab.click("Draw")
  expect shades(tab) == ["dark", "golden"]
}

fn greens(tab: BrowserTab) -> List<Int> { [green_at(tab, 40, 30), green_at(tab, 55, 0)] }

test "a missed pour browns only what was in the pan" {
  set_time_limit(120s)
  tab = start_timer(open_two_lines())
  wait(20s)
  sleep_for(285s)
  expect said(tab) == "Missed a pour, 2:38" and warning(tab) == "Cooking too far: dark"
  tab.click("Carry on")
  wait(136s)
  expect said(tab) == "Flip!, 0:45" and warning(tab) == "Cooking too far: dark"
  real = greens(tab)
  tab.click("Finish")
  tab.click("Draw")
  planned = greens(tab)
  expect real[0] < planned[0] - 8 and real[1] == planned[1]
}

test "with no sleep, the guide's pancake is the plan's" {
  set_time_limit(120s)
  tab = start_timer(open_two_lines())
  wait(278s)
  expect said(tab) == "Flip!, 0:45" and warning(tab) == ""
  real = greens(tab)
  tab.click("Finish")
  tab.click("Draw")
  expect real == greens(tab)
}

// Dark goes too far at 405 seconds, which is 132.5 past the plan's flip. The count-in takes 5.
test "a missed pour is warned of from the moment that Carry on would be too late" {
  set_time_limit(120s)
  tab = start_timer(open_two_lines())
  wait(20s)
  sleep_for(253s)
  wait(1s)
  expect said(tab) == "Missed a pour, 2:07" and warning(tab) == ""
  wait(500ms)
  expect warning(tab) == "Cooking too far: dark"
}

test "a pause takes nothing too far" {
  set_time_limit(120s)
  tab = start_timer(open_two_lines())
  wait(150s)
  tab.click("Pause")
  sleep_for(1h)
  tab.click("Resume")
  expect said(tab) == "Wait, 2:08" and warning(tab) == ""
}

test "a plan that cooks too far is warned of from the start, by the timer's own heat" {
  set_time_limit(120s)
  tab = open_blank_page()
  tab.click("Lace")
  tab.click("Patch")
  draw(tab, "Brown", [(-30, -30), (30, -30), (30, 30), (-30, 30)])
  tab.click("Test strip")
  tab.click("Dark bar 2")
  _ = start_timer(tab)
  other = open_tab("/")
  other.click("Test strip")
  other.click("Dark bar 9")
  expect warning(tab) == "Cooking too far: brown"

  other.click("Time a test strip")
  expect said(other) == "Get ready, 0:05" and warning(other) == ""
}

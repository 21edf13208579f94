// Double clicks and double taps on the answers to the page's questions.
import test_tabs { BoundingBox, BrowserTab, css, open_tab, wait }
import ./helpers { FakeSpeaker, drag, open_touch_screen, paper, shade_at }
import ./state/speaker { Speaker }

with test_tabs, Speaker = FakeSpeaker {}

fn pours(tab: BrowserTab) -> Text { tab.texts(css(".figures dd"))[1] }

// Clicks or taps whatever is now at the middle of a box, or this many pixels to its left.
fn hit(tab: BrowserTab, box: BoundingBox, is_finger: Bool, left: F64 = 0.0) {
  page = tab.bounding_box(css("body"))
  (x, y) = (box.x + box.width / 2.0 - left - page.x, box.y + box.height / 2.0 - page.y)
  if is_finger {
    tab.finger_down(css("body"), x, y)
    tab.finger_up()
  } else {
    tab.point_at(css("body"), x, y)
    tab.pointer_down()
    tab.pointer_up()
  }
}

// Returns where the button was.
fn answer_twice(tab: BrowserTab, answer: Str, is_finger: Bool) -> BoundingBox {
  box = tab.bounding_box(answer)
  if is_finger {
    tab.tap(answer)
    wait(150ms)
    hit(tab, box, true)
  } else {
    tab.double_click(answer)
  }

  box
}

fn draw_a_line(tab: BrowserTab) {
  tab.click("Blank page")
  drag(tab, [(0, -50), (0, 50)])
}

test "a double click or tap on Keep it or Replace it draws nothing, and a later one does" {
  set_time_limit(120s)
  is_finger = each(false, true)
  tab = if is_finger { open_touch_screen(390, 800) } else { open_tab("/") }
  draw_a_line(tab)
  line = tab.stored(:unsent, "drawing")
  tab.click("Cat")
  _ = answer_twice(tab, "Keep it", is_finger)
  expect pours(tab) == "2" and shade_at(tab, paper, 71, 25) == "bare"
  expect tab.stored(:unsent, "drawing") == line

  tab.click("Cat")
  box = answer_twice(tab, "Replace it", is_finger)
  expect pours(tab) == "23"
  tab.click("Undo")
  expect tab.stored(:unsent, "drawing") == line

  wait(1s)
  hit(tab, box, is_finger)
  expect tab.stored(:unsent, "drawing") != line
}

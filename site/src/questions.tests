// Double clicks and double taps on the answers to the page's questions.
import test_tabs { BoundingBox, BrowserTab, css, open_tab, wait }
import ./helpers { FakeSpeaker, drag, figures, open_touch_screen, paper, shade_at, start_waiting }
import ./state/speaker { Speaker }

with test_tabs, Speaker = FakeSpeaker {}

fn pours(tab: BrowserTab) -> Text { figures(tab)[1] }

// Clicks or taps whatever is now at the middle of a box, or this many pixels to its left.
fn hit(tab: BrowserTab, box: BoundingBox, is_finger: Bool, left: F64 = 0.0) {
  page = tab.bounding_box(css("body"))
  (x, y) = (box.x + box.width / 2.0 - left - page.x, box.y + box.height / 2.0 - page.y)
  if is_finger {
    tab.finger_down(css("body"), x, y)
    tab.finger_up()
  } else {
    tab.point_at(css("body"), x, y)
    tab.pointer_down()
    tab.pointer_up()
  }
}

// Returns where the button was.
fn answer_twice(tab: BrowserTab, answer: Str, is_finger: Bool) -> BoundingBox {
  box = tab.bounding_box(answer)
  if is_finger {
    tab.tap(answer)
    wait(150ms)
    hit(tab, box, true)
  } else {
    tab.double_click(answer)
  }

  box
}

fn draw_a_line(tab: BrowserTab) {
  tab.click("Blank page")
  drag(tab, [(0, -50), (0, 50)])
}

test "a double click or tap on Keep it or Replace it draws nothing, and a later one does" {
  set_time_limit(120s)
  is_finger = each(false, true)
  tab = if is_finger { open_touch_screen(390, 800) } else { open_tab("/") }
  draw_a_line(tab)
  line = tab.stored(:unsent, "drawing")
  tab.click("Cat")
  _ = answer_twice(tab, "Keep it", is_finger)
  expect pours(tab) == "2" and shade_at(tab, paper, 71, 25) == "bare"
  expect tab.stored(:unsent, "drawing") == line

  tab.click("Cat")
  box = answer_twice(tab, "Replace it", is_finger)
  expect pours(tab) == "23"
  tab.click("Undo")
  expect tab.stored(:unsent, "drawing") == line

  wait(1s)
  hit(tab, box, is_finger)
  expect tab.stored(:unsent, "drawing") != line
}

// What's saved, what shows, and what has the focus.
fn state_of(tab: BrowserTab) -> (List<Text?>, List<Text>) {
  saved = [
    tab.stored(:unsent, "drawing"), tab.stored(:unsent, "settings"), tab.stored(:tab, "stove"),
  ]
  (saved, tab.texts(css("h1, h2, [aria-pressed=true], button:focus")))
}

// Each size puts different things behind the answers.
test "wherever a question's answer lies, a second click or tap there does nothing" {
  set_time_limit(240s)
  (width, height) = each((1280, 800), (390, 800), (640, 320), (320, 568))
  tab = open_touch_screen(width, height)
  for is_finger in [false, true] {
    draw_a_line(tab)
    for answer in ["Keep it", "Replace it", "Keep cooking", "Stop it"] {
      if answer == "Keep cooking" {
        _ = start_waiting(tab)
        wait(1s)
      }

      tab.click(if answer is "Keep cooking" | "Stop it" { "Stop" } else { "Cat" })
      box = tab.bounding_box(answer)
      if is_finger { tab.tap(answer) } else { tab.click(answer) }
      answered = state_of(tab)

      // A second finger lands less exactly than a mouse.
      wait(300ms)
      hit(tab, box, is_finger, left: if is_finger { 20.0 } else { 2.0 })
      expect (answer, is_finger, state_of(tab)) == (answer, is_finger, answered)
      wait(1s)
    }

    tab.click("Draw")
  }
}

test "straight after an answer, a stroke or a double click somewhere else draws as usual" {
  set_time_limit(120s)
  tab = open_tab("/")
  draw_a_line(tab)
  tab.click("Lace")
  tab.click("Cat")
  tab.click("Keep it")
  drag(tab, [(0, 0), (-40, 0)])
  expect pours(tab) == "2"
  tab.double_click(paper)
  expect pours(tab) == "4"
}

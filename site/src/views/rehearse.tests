import test_tabs { becomes_true, css, open_tab, role, wait }
import ../helpers { open_backed_line, open_blank_page, open_two_lines, shade_at }

with test_tabs

const griddle = role(:img, "The simulated griddle")

test "the order lists each batch and each wait" {
  tab = open_two_lines()
  tab.click("Rehearse")
  expect tab.texts(css("li time")) == ["0:00", "0:03", "2:22", "2:23", "4:33"]
  expect tab.texts(css("li strong"))
    == ["Pour the dark strokes", "Wait", "Pour the golden strokes", "Wait", "Flip!"]
  expect tab.texts(css("li small"))[..4] == ["1 pour", "2:19", "1 pour", "2:10"]
}

test "the batter is poured in mirror image, browns, and is flipped the right way round" {
  tab = open_two_lines()
  tab.click("Rehearse")
  seen = [5, 135, 205, 272].map(seconds => {
    tab.type("Time on the griddle", "{seconds}")
    (shade_at(tab, griddle, -40, 30), shade_at(tab, griddle, -55, 0))
  })

  expect seen == [("raw", "bare"), ("golden", "bare"), ("brown", "pale"), ("dark", "golden")]

  tab.click(css("li strong", text: "Flip!"))
  expect shade_at(tab, griddle, 40, 30) == "dark" and shade_at(tab, griddle, 55, 0) == "golden"
  expect shade_at(tab, griddle, -40, 30) == "bare"
}

test "the backing has its shade's swatch and start in the order, and browns to it on the griddle" {
  set_time_limit(120s)
  (shade, start, color) = each(
    ("Pale", "3:21", "247, 224, 168"),
    ("Golden", "2:11", "226, 165, 76"),
    ("Brown", "1:01", "168, 95, 35"),
  )
  tab = open_backed_line(shade)
  tab.click("Rehearse")
  expect tab.texts(css("li strong"))[2] == "Flood the backing"
  expect tab.texts(css("li time"))[2] == start
  expect (tab.attribute(css("li:nth-child(3) .swatch"), "style") else "").contains(color)
  tab.click(css("li strong", text: "Flip!"))
  expect [25, 0].map(x => shade_at(tab, griddle, x, 0)) == [shade.lower_ascii(), "dark"]
}

test "it plays by itself to the flip, and can be paused and replayed" {
  tab = open_two_lines()
  tab.set_frame_rate(4)
  tab.click("Rehearse")
  wait(2s)
  tab.click("Pause")
  paused_at = tab.texts(css("output"))
  wait(2s)
  expect tab.texts(css("output")) == paused_at and paused_at != ["0:00 of 4:33"]

  tab.click("Play")
  expect becomes_true(10s, () => tab.is_visible("Replay"))
  expect tab.texts(css("output")) == ["4:33 of 4:33"] and shade_at(tab, griddle, 40, 30) == "dark"
  tab.click("Replay")
  expect tab.texts(css("[aria-current=true] strong")) == ["Pour the dark strokes"]
}

test "where the device asks for reduced motion, it waits for Play" {
  tab = open_tab("/")
  tab.set_frame_rate(4)
  tab.set_reduced_motion(true)
  tab.click("Rehearse")
  expect tab.texts(css("output")) == ["0:00 of 5:02"]
  wait(2s)
  expect tab.texts(css("output")) == ["0:00 of 5:02"]
  tab.click("Play")
  wait(2s)
  expect tab.texts(css("output")) != ["0:00 of 5:02"] and tab.is_visible("Pause")
}

test "a blank page has nothing to rehearse" {
  tab = open_blank_page()
  tab.click("Rehearse")
  tab.click("Draw something")
  expect tab.is_visible("Draw here, the right way round.")
}

import test_tabs { css, open_tab, role, wait }
import ../helpers { figures, open_two_lines, said, shade_at, start_strip }

with test_tabs

const picture = role(:img, "The test strip")

test "the bars that the cook picks set the times, the picture and the plan" {
  tab = open_two_lines()
  tab.click("Test strip")
  tab.click("Pale bar 1")
  tab.click("Dark bar 7")
  expect figures(tab) == ["0:30", "1:30", "2:30", "3:30"]
  expect [1, 3, 5, 7].map(bar => shade_at(tab, picture, bar * 19 - 105, 0))
    == ["pale", "golden", "brown", "dark"]

  tab.click("Rehearse")
  expect tab.texts(css("li time")) == ["0:00", "0:03", "2:02", "2:03", "3:33"]
  tab.click("Cook")
  expect tab.has_text(css("main"), "turns batter dark in 3:30.")
}

test "picking the bars the wrong way round moves the other one, and warns of a hot pan" {
  tab = open_tab("/")
  tab.click("Test strip")
  expect tab.count(css(".alert")) == 0
  tab.click("Pale bar 9")
  expect figures(tab) == ["4:30", "4:40", "4:50", "5:00"]
  tab.click("Dark bar 2")
  expect figures(tab) == ["0:30", "0:40", "0:50", "1:00"]
  expect tab.has_text(css(".alert"), "the shades will run together")
}

test "bars that are two apart get the warning of a hot pan, and three apart don't" {
  tab = open_tab("/")
  tab.click("Test strip")
  tab.click("Pale bar 6")
  expect tab.count(css(".alert")) == 0
  tab.click("Pale bar 7")
  expect tab.has_text(css(".alert"), "the shades will run together")
}

test "a strip is timed by the guide, which leads back to the questions" {
  tab = start_strip(open_tab("/"))
  wait(36s)
  tab.reload()
  expect said(tab) == "Pour a bar, 2 of 10"
  tab.click("Stop")
  tab.click("Stop it")
  expect tab.is_visible("Dark bar 9")
}

// The choice of the backing's shade, on each screen.
import test_tabs { BrowserTab, css, open_tab, role, wait }
import ./helpers {
  chosen_settings, draw, figures, open_backed_line, open_blank_page, paper, plate, said, shade_at,
  start_strip, start_timer,
}

with test_tabs

const buttons = ["Pale backing", "Golden backing", "Brown backing"]

fn alerts(tab: BrowserTab) -> List<Text> {
  wait(50ms)
  tab.texts(css(".alert"))
}

test "the chef comes out on golden with the same figures, and Brown hides his golden strokes" {
  set_time_limit(120s)
  tab = open_tab("/")
  expect chosen_settings(tab) == ["Cut-out", "Pale", "Steady"]
    and shade_at(tab, plate, -40, -70) == "pale"
  tab.click("Golden backing")
  expect figures(tab) == ["5:02", "22", "0"] and alerts(tab) == []
  expect shade_at(tab, plate, -40, -70) == "golden" and shade_at(tab, plate, -15, 35) == "dark"
  expect shade_at(tab, paper, -40, -70) == "bare"
  tab.click("Brown backing")
  expect alerts(tab).has("6 strokes will hardly show, since darker batter gets there first.")
}

test "the plate has the chosen shade behind a dark line" {
  set_time_limit(120s)
  shade = each("Pale", "Golden", "Brown")
  tab = open_backed_line(shade)
  expect figures(tab) == ["4:32", "2", "0"] and alerts(tab) == []
  expect [25, 0].map(x => shade_at(tab, plate, x, 0)) == [shade.lower_ascii(), "dark"]
}

test "a backing that would reach the next shade is warned of before the timer starts" {
  set_time_limit(120s)
  tab = open_backed_line("Brown")
  tab.click("Test strip")
  tab.click("Dark bar 3")
  for screen in ["Draw", "Cook"] {
    tab.click(screen)
    expect alerts(tab).any(alert => alert.contains("some brown batter will cook too far"))
  }
}

test "Lace disables the choice, and remembers it" {
  set_time_limit(120s)
  tab = open_blank_page()
  tab.click("Golden backing")
  tab.click("Lace")
  draw(tab, "Dark", [(40, -62), (40, 63)])
  draw(tab, "Golden", [(40, 0), (65, 0)])
  expect buttons.all(button => tab.is_disabled(button)) and figures(tab) == ["4:33", "2", "0"]
  tab.reload()
  tab.click("Round")
  expect buttons.all(button => tab.is_enabled(button))
  expect chosen_settings(tab) == ["Round", "Golden", "Steady"]
}

test "a running timer keeps its own shade, with or without a reload" {
  set_time_limit(240s)
  tab = start_timer(open_backed_line("Golden"))
  open_tab("/").click("Brown backing")
  if each(false, true) { tab.reload() }

  // The first call is 5 seconds after Start, and the backing's is 130.1 after that.
  wait(135_050ms)
  expect said(tab) == "Wait, 0:01"
  wait(100ms)
  expect said(tab) == "Flood the backing, 1 of 1"
  wait(142s)
  expect said(tab) == "Flip!, 0:45" and shade_at(tab, plate, 25, 0) == "golden"
}

test "a test strip has the same times and shades with a brown backing" {
  set_time_limit(240s)
  tab = open_tab("/")
  tab.click("Brown backing")
  _ = start_strip(tab)
  wait(306_500ms)
  expect said(tab) == "Wait, 0:01"
  wait(500ms)
  expect said(tab) == "Flip!, 0:45"
  expect [2, 9].map(bar => shade_at(tab, plate, bar * 19 - 105, 0)) == ["pale", "dark"]
}

test "the buttons are named apart from the pencil's shades, and neither changes the other" {
  tab = open_tab("/")
  expect tab.has_text(role(:group, "Backing shade"), "Golden")
  tab.click(role(:button, "Golden backing"))
  tab.click(role(:button, "Brown"))
  expect tab.texts(css(".shades [aria-pressed=true]")) == ["Brown"]
  expect chosen_settings(tab) == ["Cut-out", "Golden", "Steady"]
}

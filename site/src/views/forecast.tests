import test_tabs { css, open_tab, wait }
import ../helpers { drag, draw, figures, open_blank_page, plate, shade_at }

with test_tabs

test "the figures follow the drawing, the backing and the pace" {
  tab = open_blank_page()
  tab.click("Lace")
  expect figures(tab) == ["0:00", "0", "0"]

  // A dark line of 125 mm takes 2.5 seconds, and then cooks for 4:30.
  drag(tab, [(-60, 0), (65, 0)])
  expect figures(tab) == ["4:33", "1", "0"]
  tab.click("Careful")
  expect figures(tab) == ["4:35", "1", "0"]
  draw(tab, "Golden", [(0, 40), (0, 60)])
  expect figures(tab) == ["4:35", "3", "1"]
  expect shade_at(tab, plate, 0, 20) == "pale" and shade_at(tab, plate, 20, 20) == "bare"
  tab.click("Round")
  expect figures(tab) == ["4:35", "3", "0"] and shade_at(tab, plate, 20, 20) == "pale"
}

test "a wider bottle makes a wider line, and is remembered" {
  tab = open_blank_page()
  drag(tab, [(-60, 0), (60, 0)])
  expect shade_at(tab, plate, 0, 3) == "pale"
  tab.type("The width of your bottle's line", "8")
  tab.reload()
  expect shade_at(tab, plate, 0, 3) == "dark" and tab.is_visible("Line: 8 mm")
}

test "the cook is warned of a stroke that won't show, and of batter that will overcook" {
  tab = open_tab("/")
  draw(tab, "Pale", [(-18, 2)])
  wait(50ms)
  expect tab.texts(css(".alert"))
    == ["1 stroke will hardly show, since darker batter gets there first."]

  tab.click("Blank page")
  tab.click("Replace it")
  tab.click("Patch")
  draw(tab, "Golden", [(-75, -75), (75, -75), (75, 75), (-75, 75)])
  wait(50ms)
  expect tab.count(css(".alert")) == 1
    and tab.has_text(css(".alert"), "some golden batter will cook too far")
}

test "the warning of overcooked batter goes by the cook's own heat, and is repeated at the stove" {
  tab = open_blank_page()
  tab.click("Lace")
  tab.click("Patch")

  // This takes about 15 seconds, and the hot pan turns brown to dark in 10.
  draw(tab, "Brown", [(-30, -30), (30, -30), (30, 30), (-30, 30)])
  expect tab.count(css(".alert")) == 0
  tab.click("Test strip")
  tab.click("Dark bar 2")
  for screen in ["Draw", "Cook"] {
    tab.click(screen)
    expect tab.has_text(css(".alert"), "some brown batter will cook too far")
  }
}

test "a cook who comes back another day is still warned of a hot pan before starting the timer" {
  tab = open_blank_page()
  drag(tab, [(0, 0), (20, 0)])
  tab.click("Test strip")
  tab.click("Pale bar 8")
  tab.reload()
  tab.click("Cook")
  expect tab.has_text(css("main"), "the shades will run together")
}

test "each screen that has warnings tells of a hot pan just when the bars are under three apart" {
  set_time_limit(120s)
  tab = open_blank_page()
  drag(tab, [(0, 0), (20, 0)])
  for (pale_bar, dark_bar) in [(1, 2), (1, 3), (1, 4), (7, 10), (8, 10), (9, 10)] {
    tab.click("Test strip")
    tab.click("Pale bar {pale_bar}")
    tab.click("Dark bar {dark_bar}")
    warned = ["Test strip", "Draw", "Cook"].map(screen => {
      tab.click(screen)
      tab.has_text(css("main"), "the shades will run together")
    })

    expect warned == List.filled(3, dark_bar - pale_bar < 3)
  }
}

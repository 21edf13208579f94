// Nothing that the cook makes is lost.
import test_tabs
import ./helpers { drag, open_blank_page }

with test_tabs

// A test can't kill its browser, so it looks for the one area that's known to outlast that.
test "the drawing is saved where a killed browser can't lose it" {
  tab = open_blank_page()
  drag(tab, [(80, 0), (100, 0)])
  expect (tab.stored(:unsent, "drawing") else "").contains(`{"x":800,"y":0}`)
}

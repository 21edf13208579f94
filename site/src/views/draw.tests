import codec
import test_tabs { BrowserTab, becomes_true, css, open_blank_tab, open_tab, role, wait }
import ../helpers {
  drag, draw, figures, open_blank_page, paper, pixel_at, plate, point_at, said, shade_at,
  start_strip,
}

with test_tabs

test "the page opens on a portrait, and the pancake that it makes" {
  tab = open_tab("/")
  expect shade_at(tab, paper, -18, 2) == "dark" and shade_at(tab, plate, -18, 2) == "dark"
  expect shade_at(tab, plate, 0, -15) == "pale" and shade_at(tab, plate, 90, 0) == "bare"
}

test "each shade comes out where it was drawn, and the right way round" {
  tab = open_blank_page()
  for i, shade in ["Pale", "Dark", "Golden", "Brown"] {
    draw(tab, shade, [(20, i * 20), (60, i * 20)])
  }

  for picture in [paper, plate] {
    expect [0, 20, 40, 60].map(y => shade_at(tab, picture, 40, y))
      == ["pale", "dark", "golden", "brown"]
    expect shade_at(tab, picture, -40, 20) == "bare"
  }
}

test "where strokes cross, the darker one shows, though it was drawn first" {
  tab = open_blank_page()
  draw(tab, "Brown", [(0, -30), (0, 30)])
  draw(tab, "Golden", [(-30, 0), (30, 0)])
  expect shade_at(tab, paper, 0, 0) == "brown" and shade_at(tab, plate, 0, 0) == "brown"
}

test "a patch is filled in, and a tap is a dot" {
  tab = open_blank_page()
  drag(tab, [(-50, 0)])
  tab.click("Patch")
  draw(tab, "Golden", [(0, 0), (40, 0), (40, 40), (0, 40)])
  for picture in [paper, plate] {
    expect shade_at(tab, picture, 20, 20) == "golden" and shade_at(tab, picture, -50, 0) == "dark"
  }
}

test "a line that's dragged off the paper stops at its edge" {
  tab = open_blank_page()
  drag(tab, [(60, 0), (130, 0)])
  expect shade_at(tab, plate, 109, 0) == "dark" and shade_at(tab, plate, 121, 0) == "bare"
}

test "Undo brings back a drawing that was replaced, and Redo replaces it again" {
  tab = open_blank_page()
  drag(tab, [(80, 0), (100, 0)])
  tab.click("Note")
  tab.click("Keep it")
  expect shade_at(tab, paper, 90, 0) == "dark"
  tab.click("Note")
  tab.click("Replace it")

  // A sample is replaced without a question, and by itself is no step to undo.
  tab.click("Note")
  expect shade_at(tab, paper, 90, 0) == "bare"
  tab.click("Undo")
  expect shade_at(tab, paper, 90, 0) == "dark"
  tab.click("Redo")
  expect shade_at(tab, paper, 90, 0) == "bare" and tab.is_disabled("Redo")
}

test "the drawing outlasts a reload, and so does a blank page" {
  tab = open_blank_page()
  tab.reload()
  expect tab.is_visible("Draw here, the right way round.")
  drag(tab, [(80, 0), (100, 0)])
  tab.reload()
  expect shade_at(tab, paper, 90, 0) == "dark"
}

test "drawing still works when the browser's storage is full" {
  tab = open_blank_page()
  tab.set_storage_full(true)
  drag(tab, [(0, 0), (20, 0)])
  drag(tab, [(0, 20), (20, 20)])
  expect shade_at(tab, paper, 10, 0) == "dark" and shade_at(tab, paper, 10, 20) == "dark"
}

test "Undo can't erase what another tab has drawn" {
  first = open_blank_page()
  drag(open_tab("/"), [(0, 0), (20, 0)])
  expect shade_at(first, paper, 10, 0) == "dark" and first.is_disabled("Undo")
}

test "a second finger is ignored, and an interrupted touch draws nothing" {
  tab = open_blank_tab()
  tab.add_touch_screen()
  tab.visit("/")
  tab.click("Blank page")
  (x, y) = pixel_at(tab, paper, 0, 0)
  tab.finger_down(paper, x, y)
  tab.finger_down(paper, x, y + 100.0, finger: 2)
  tab.finger_move(paper, x, y + 50.0, finger: 2)
  tab.finger_up(finger: 2)
  tab.finger_move(paper, x + 100.0, y)
  expect shade_at(tab, paper, 20, 0) == "dark" and shade_at(tab, paper, 0, 25) == "bare"
  tab.cancel_touch()
  expect tab.is_visible("Draw here, the right way round.")
}

test "the eraser takes the stroke that shows, and leaves the patch behind it" {
  tab = open_blank_page()
  drag(tab, [(30, 20), (50, 20)])
  tab.click("Patch")
  draw(tab, "Golden", [(20, 0), (60, 0), (60, 40), (20, 40)])
  tab.click("Eraser")
  drag(tab, [(40, 21)])
  expect shade_at(tab, paper, 40, 20) == "golden"
  drag(tab, [(40, 21)])
  expect shade_at(tab, paper, 40, 20) == "bare"
}

test "the eraser takes the line that it touches, and not a darker one beside it" {
  tab = open_blank_page()
  draw(tab, "Dark", [(-30, 0), (30, 0)])
  draw(tab, "Golden", [(-30, 4), (30, 4)])
  tab.click("Eraser")
  drag(tab, [(0, 4)])
  expect [0, 4].map(y => shade_at(tab, paper, 0, y)) == ["dark", "bare"]
}

test "one quick sweep erases each line that it crosses, and is one step to undo" {
  tab = open_blank_page()
  for x in [10, 30, 50] { drag(tab, [(x, -20), (x, 20)]) }
  tab.click("Eraser")
  drag(tab, [(0, 0), (40, 0)])
  drag(tab, [(-80, 0)])
  expect [10, 30, 50].map(x => shade_at(tab, paper, x, 10)) == ["bare", "bare", "dark"]
  tab.click("Undo")
  expect [10, 30, 50].map(x => shade_at(tab, paper, x, 10)) == ["dark", "dark", "dark"]
}

test "keys choose a shade and a tool, drop a stroke, and undo and redo one" {
  tab = open_blank_page()
  tab.press("e")
  tab.press("2")
  drag(tab, [(0, 0), (20, 0)])
  expect shade_at(tab, paper, 10, 0) == "brown"

  point_at(tab, 0, 30)
  tab.pointer_down()
  point_at(tab, 20, 30)
  tab.press("escape")
  tab.pointer_up()
  expect shade_at(tab, paper, 10, 30) == "bare"
  tab.press("ctrl+z")
  expect shade_at(tab, paper, 10, 0) == "bare"
  tab.press("ctrl+shift+z")
  expect shade_at(tab, paper, 10, 0) == "brown"
}

test "keys choose the patch and the line, and a shade's key puts the eraser down" {
  tab = open_blank_page()
  tab.click("Lace")
  for key in ["p", "3"] { tab.press(key) }
  drag(tab, [(0, 0), (40, 0), (40, 40), (0, 40)])
  for key in ["l", "1"] { tab.press(key) }
  drag(tab, [(-20, 20), (60, 20)])
  for key in ["e", "4"] { tab.press(key) }
  drag(tab, [(-20, 20), (-20, 60)])
  expect tab.texts(css(".choices [aria-pressed=true]")) == ["Pale", "Line"]
  expect figures(tab)[1..] == ["3", "0"]
  expect [(20, 10), (20, 20), (-20, 40)].map(((x, y)) => shade_at(tab, paper, x, y))
    == ["golden", "dark", "pale"]
}

test "a blank page has nothing to save or cook, but a test strip can still be timed" {
  tab = open_blank_page()
  expect ["Save picture", "Watch it cook", "Blank page"].all(button => tab.is_disabled(button))
  tab.click("Cook")
  expect tab.is_visible("There's nothing to pour yet") and tab.count("Start the timer") == 0
  _ = start_strip(tab)
  wait(5s)
  expect said(tab) == "Pour a bar, 1 of 10"
}

test "a right click draws nothing, and nor does a click with Ctrl held" {
  tab = open_blank_page()
  tab.right_click(paper)
  expect shade_at(tab, paper, 0, 0) == "bare" and tab.is_disabled("Blank page")
  tab.key_down("ctrl")
  tab.click(paper)
  tab.key_up("ctrl")
  expect shade_at(tab, paper, 0, 0) == "bare" and tab.is_disabled("Blank page")
  tab.click(paper)
  expect shade_at(tab, paper, 0, 0) == "dark"
}

test "a photo can be traced over and removed, and a file that isn't one is refused" {
  tab = open_blank_page()
  one_pixel = codec.from_base64("R0lGODlhAQABAIAAAAAAAP///yH5BAEAAAAALAAAAAABAAEAAAIBRAA7")
    else panic("it's base64")
  tab.add_file("face.gif", "image/gif", one_pixel)
  tab.drop_files(paper, ["face.gif"])
  expect becomes_true(5s, () => tab.is_visible(role(:img, "The photo to trace")))
  drag(tab, [(0, 0), (20, 0)])
  expect shade_at(tab, plate, 10, 0) == "dark"
  tab.click("Remove photo")
  expect not tab.is_visible(role(:img, "The photo to trace"))

  tab.add_file("notes.txt", "text/plain", "eggs, milk".bytes)
  tab.drop_files(paper, ["notes.txt"])
  expect becomes_true(5s, () => tab.is_visible("This browser can't show that file as a photo."))
  expect tab.is_visible("Trace a photo")
}

test "the pancake's picture can be saved" {
  tab = open_tab("/")
  tab.click("Save picture")
  expect becomes_true(5s, () => tab.downloads().map(file => file.name) == ["pancake.png"])
}

test "leaving the paper in the middle of a stroke drops it, and doesn't jam the pencil" {
  tab = open_blank_page()
  point_at(tab, 0, 30)
  tab.pointer_down()
  point_at(tab, 20, 30)
  tab.press_in(role(:tab, "Draw"), "right")
  tab.pointer_up()
  tab.click("Draw")
  drag(tab, [(0, 0), (20, 0)])
  expect shade_at(tab, paper, 10, 30) == "bare" and shade_at(tab, paper, 10, 0) == "dark"
}

fn tab_to_the_pencil(tab: BrowserTab) {
  for _ in 0..40 {
    if tab.is_visible(css(".paper :focus")) { return }
    tab.press("tab")
  }
}

test "a line can be drawn with the keyboard alone" {
  tab = open_blank_page()
  tab_to_the_pencil(tab)
  for key in ["space", "shift+right", "shift+right", "shift+down", "shift+down", "enter"] {
    tab.press(key)
  }

  expect shade_at(tab, paper, 10, 10) == "dark" and shade_at(tab, paper, 20, 0) == "bare"
}

// The pencil starts in the middle. Each arrow moves it 2 mm, or 10 with Shift.
test "each tool does with the keyboard just what it does with a mouse" {
  set_time_limit(120s)
  corners = "left shift+up space shift+right shift+down down space shift+left up enter"
  dot = "shift+down shift+down enter"
  for tool in ["Line", "Patch", "Eraser"] {
    saved = [true, false].map(has_mouse => {
      tab = open_tab("/", browser: "{tool} {has_mouse}")
      tab.click("Golden")
      tab.click(tool)
      if has_mouse {
        drag(tab, [(-2, -10), (8, 2), (-2, 0)])
        drag(tab, [(-2, 20)])
      } else {
        tab_to_the_pencil(tab)
        for key in "{corners} {dot}".split(' ') { tab.press(key) }
      }

      tab.stored(:unsent, "drawing")
    })

    expect saved[0] is not none and saved[1] == saved[0]
  }
}

test "the keyboard's ring is where it draws, stops at the edge, and keeps a line that it leaves" {
  tab = open_blank_page()
  tab_to_the_pencil(tab)
  tab.press("space")
  for _ in 0..13 { tab.press("shift+right") }
  tab.press("space")
  (ring, sheet) = (tab.bounding_box(css(".paper :focus")), tab.bounding_box(paper))
  (x, y) = pixel_at(tab, paper, 110, 0)
  expect (ring.x + ring.width / 2.0 - sheet.x).is_near(x, 1.0)
  expect (ring.y + ring.height / 2.0 - sheet.y).is_near(y, 1.0)

  tab.press("tab")
  drag(tab, [(0, 40)])
  expect shade_at(tab, plate, 100, 0) == "dark" and shade_at(tab, plate, 0, 40) == "dark"
}

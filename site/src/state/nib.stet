// The keyboard's stand-in for a pointer, which works whichever tool is chosen.
import ../rules/geometry { Point, millimeter }
import ./tools

// No real pointer has this number.
const pointer = -2

pub const hint = "Arrows move, and Shift goes further. Space adds a corner, and Enter finishes."

pub var place = Point { x: 0, y: 0 }
pub var has_focus = false

pub fn take_focus() { @has_focus = true }

// The corners so far are kept, as they are when a pointer lifts.
pub fn lose_focus() {
  @has_focus = false
  tools.release(pointer)
}

pub fn press(key: KeyEvent) {
  if key.ctrl or key.alt or key.meta { return }
  step = if key.shift { 10 * millimeter } else { 2 * millimeter }
  match key.key {
    "ArrowLeft" => move_by(-step, 0)
    "ArrowRight" => move_by(step, 0)
    "ArrowUp" => move_by(0, -step)
    "ArrowDown" => move_by(0, step)
    " " => add_corner()
    "Enter" => if not key.repeat { finish() }
    else => return
  }

  key.prevent_default()
}

fn move_by(across: Int, down: Int) {
  @place = Point.on_paper(F64(@place.x + across), F64(@place.y + down))
}

// The press starts a gesture if there's none, and the move carries on one that there is.
fn add_corner() {
  tools.press(pointer, @place)
  tools.move(pointer, @place)
}

fn finish() {
  add_corner()
  tools.release(pointer)
}

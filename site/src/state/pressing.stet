// Which touches and keys say that a pour is over. A press can't be taken back, so each is judged as
// it begins: by the time that it ends, the sound may be back, or the next pour called.
import browser
import ./attention
import ./stove

pub live is_open = stove.run.takes_press() and not stove.is_paused
live would_count = @is_open and not attention.is_touch_for_sound

// Whether the next click began when it didn't count.
var is_void = false

// A finger has already pressed as it lifted. A screen reader's click may come with no touch or key
// before it.
pub fn click(is_finger: Bool) {
  if not is_finger and not @is_void and not attention.is_touch_for_sound { stove.press() }
  @is_void = false
  attention.hear_touch()
}

// A finger makes no click if it slides or has company, so each is followed from landing to lifting.
// This has those that count, and the pour during which each landed.
var fingers = Map<Int, Size>()

pub fn land_finger(finger: Int) {
  if @would_count { @fingers[finger] = stove.run.called }
}

pub fn lift_finger(finger: Int) {
  if @fingers.swap_remove(finger) == stove.run.called { stove.press() }
}

task watch_for_presses {
  run while stove.waits_for_cook

  @fingers = Map()
  document.on_pointerdown(_ => @is_void = not @would_count, capture: true)
  document.on_keydown(key => if not key.repeat { @is_void = not @is_open }, capture: true)
  document.on_pointercancel(pointer => _ = @fingers.swap_remove(pointer.pointer_id), capture: true)
  await until false
}

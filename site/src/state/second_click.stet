// The first click of a double one closes a question, so the second would land on the page behind.
// A browser doesn't count clicks until a stroke has begun, so this goes by their times and places.
import browser

const longest_gap = 500ms

// In pixels. A finger or a pen comes down again less exactly than a mouse.
const reach_of_a_mouse = 10.0
const reach_of_a_finger = 50.0

// Where a question has just been answered.
var last_answer: (F64, F64)? = none

// This is a timer and not a time, since a page that was busy hears a waiting click before a timer.
action remember_answer(x: F64, y: F64) {
  restart if running

  @last_answer = (x, y)
  await sleep(longest_gap)
  @last_answer = none
}

// The pointer that last went down, if it was the second of a double click on an answer.
var second: Int? = none

fn is_on_an_answer(event: browser.PointerEvent) -> Bool {
  event.target_element?.closest("dialog button") is not none
}

fn is_second(pointer: browser.PointerEvent) -> Bool {
  (x, y) = @last_answer else return false
  reach = if pointer.pointer_type == "mouse" { reach_of_a_mouse } else { reach_of_a_finger }
  (pointer.client_x - x).hypot(pointer.client_y - y) <= reach and not is_on_an_answer(pointer)
}

fn swallow(event: browser.PointerEvent) {
  event.stop_propagation()
  event.prevent_default()
}

fn hear_pointer(pointer: browser.PointerEvent) {
  if is_second(pointer) {
    @second = pointer.pointer_id
    swallow(pointer)
  } else {
    (@second, @last_answer) = (none, none)
  }
}

fn hear_click(click: browser.PointerEvent) {
  // A key's click has no count and no place.
  if click.detail == 0 { return }
  if @second.take() is not none {
    swallow(click)
  } else if is_on_an_answer(click) {
    remember_answer(click.client_x, click.client_y)
  }
}

// The window hears each event before anything on the page does.
pub fn keep_from_the_page() {
  window.on_pointerdown(pointer => hear_pointer(pointer), capture: true)
  window.on_pointerup(it => if @second == it.pointer_id { swallow(it) }, capture: true)
  window.on_click(click => hear_click(click), capture: true)
}

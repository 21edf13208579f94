// What each touch, click and key in the guide is for: bringing the sound back, finishing a pour, or
// nothing. Each is judged as it goes down, since by the time that it comes up the sound may be
// back, or the next pour called. The functions are in the order that a press meets them.
import browser
import ./attention
import ./focus
import ./speaker
import ./stove

// What the cook has tried since the guide began to plead for sound. Only the first touch and the
// first key are for sound, so that the rest still work if the browser stays silent. A key also uses
// up the touch.
type Tried = nothing | a_touch | a_key

var tried = Tried.nothing

live is_touch_for_sound = attention.is_silenced and @tried == :nothing
live is_key_for_sound = attention.is_silenced and @tried != :a_key

task plead_afresh {
  restart on attention.is_silenced, stove.is_cooking

  @tried = :nothing
}

// Whether a pour can be finished now.
pub live is_open = stove.run.takes_press() and not stove.is_paused
live would_touch_count = @is_open and not @is_touch_for_sound

// These four remember how a press was judged, from its going down to its end.

// The key that was for sound. It works no button until it's pressed afresh.
var key_for_sound: Text? = none

// The fingers that count, and the pour during which each landed.
var fingers = Map<Int, Size>()

// The next click on Poured or the pattern began when it didn't count.
var is_click_void = false

// The next click on Sound began while the guide pleaded, and so mustn't mute it.
var is_click_for_sound = false

// The document hears a press before its button does, and also hears the keys in a dialog, which
// never bubble out of it. The guide's elements call the `pub` functions themselves.
task listen {
  run while stove.is_cooking

  @fingers = Map()
  document.on_pointerdown(_ => judge_click(@would_touch_count), capture: true)
  document.on_keydown(key => key_down(key), capture: true)
  document.on_pointercancel(pointer => _ = @fingers.swap_remove(pointer.pointer_id), capture: true)
  document.on_pointerup(_ => try_touch_for_sound(), capture: true)
  document.on_keyup(key => keep_from_buttons(key), capture: true)
  await until false
}

// 1. It goes down.

fn judge_click(counts: Bool) {
  if stove.waits_for_cook { @is_click_void = not counts }
}

// A finger makes no click if it slides or has company, so each is followed from landing to lifting.
pub fn down_on_poured(pointer: PointerEvent) {
  if pointer.touch and @would_touch_count { @fingers[pointer.id] = stove.run.called }
}

pub fn down_on_sound() { @is_click_for_sound = attention.is_silenced }

fn key_down(key: KeyboardEvent) {
  if @is_key_for_sound and can_bring_sound(key.key) {
    (@tried, @key_for_sound) = (:a_key, key.key)
  } else if @key_for_sound == key.key and not key.repeat {
    @key_for_sound = none
  }

  keep_from_buttons(key)
  speaker.prepare()

  // A touch for sound still clicks, so that it can work Pause or Stop. The key for sound makes no
  // click at all, which leaves only the pour to ask about.
  if not key.repeat { judge_click(@is_open) }
}

// A browser doesn't take these as leave to make a sound, so the cook has to try another.
fn can_bring_sound(key: Str) -> Bool {
  key is not "Escape" | "Shift" | "Control" | "Alt" | "AltGraph" | "Meta" | "CapsLock"
}

// Enter clicks as it goes down, and Space as it comes up. No other key works a button, so Tab and
// the browser's shortcuts are left alone.
fn keep_from_buttons(key: KeyboardEvent) {
  if @key_for_sound == key.key and key.key is "Enter" | " " { key.prevent_default() }
}

// A held Enter would click again and again, on whichever button has been given the focus.
pub fn ignore_held_enter(key: KeyEvent) {
  if key.repeat and key.key == "Enter" { key.prevent_default() }
}

// 2. It comes up.

// A browser allows sound once a finger lifts, so all that have landed by then are the first touch.
fn try_touch_for_sound() {
  if @tried == :nothing { @tried = :a_touch }
  speaker.prepare()
}

pub fn up_on_poured(pointer: PointerEvent) {
  if not pointer.touch or not stove.offers_poured { return }
  if @fingers.swap_remove(pointer.id) == stove.run.called { stove.press() }
  focus.give_back(:poured_or_pattern)
}

// 3. It clicks.

// A finger has already pressed as it lifted. A screen reader's click may come with nothing going
// down or up before it, so it's also judged here, and stands for a touch.
pub fn click_poured(click: PointerEvent) {
  if not stove.offers_poured { return }
  if not click.touch and not @is_click_void and not @is_touch_for_sound { stove.press() }
  @is_click_void = false
  try_touch_for_sound()
  focus.give_back(:poured_or_pattern)
}

// While the guide pleads, Sound only asks for sound. But once the key for sound has been tried, a
// later key mutes, as it would work any other button.
pub fn click_sound(click: PointerEvent) {
  is_later_key = is_by_key(click) and @tried == :a_key
  is_for_sound = (@is_click_for_sound or attention.is_silenced) and not is_later_key
  if not is_for_sound { attention.mute_or_unmute() }
  @is_click_for_sound = false
  speaker.prepare()
  focus.give_back(:sound_or_stop)
}

// A browser counts a pointer's clicks from one, and gives 0 for a key's or a screen reader's.
fn is_by_key(click: PointerEvent) -> Bool { click.click_count == 0 }

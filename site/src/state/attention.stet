// The cook's eyes are on the pan and both hands are busy, so the guide chimes and stays lit.
import browser
import ./backlight { Backlight }
import ./speaker
import ./stove

pub var is_muted = false

live is_cooking = stove.dish is not none
live signal = stove.cue.signal

// It starts as the signal from before a reload, so that isn't sounded twice.
var last_signal = @signal

// Sound is on, but the browser keeps the page silent.
pub live is_silenced = not @is_muted and not speaker.is_allowed

// Any touch brings the sound back, and may have done so by the time that it's a click.
var was_silenced = false

pub fn begin_press_of_sound() { @was_silenced = @is_silenced }

pub fn press_sound(is_by_key: Bool) {
  is_for_sound = (@was_silenced or @is_silenced) and not (is_by_key and @has_had_key)
  if not is_for_sound { @is_muted = not @is_muted }
  @was_silenced = false
  speaker.prepare()
}

// Only the first touch or key is for sound. If the browser stays silent even so, the rest have to
// work.
var has_had_touch = false
var has_had_key = false

pub live is_touch_for_sound = @is_silenced and not @has_had_touch and not @has_had_key

// It's remembered until it's next pressed, so that it does nothing while it's held or let go.
var key_for_sound: Text? = none

task ask_afresh {
  restart on @is_silenced, @is_cooking

  (@has_had_touch, @has_had_key) = (false, false)
}

// A browser allows sound once a finger lifts, so all that have landed by then are the first touch.
pub fn hear_touch() {
  @has_had_touch = true
  speaker.prepare()
}

fn hear_key(key: KeyboardEvent) {
  if @is_silenced and not @has_had_key and can_bring_sound(key.key) {
    (@has_had_key, @key_for_sound) = (true, key.key)
  } else if @key_for_sound == key.key and not key.repeat {
    @key_for_sound = none
  }

  keep_from_buttons(key)
  speaker.prepare()
}

// A browser doesn't take these as leave to make a sound, so the cook has to try another.
fn can_bring_sound(key: Str) -> Bool {
  key is not "Escape" | "Shift" | "Control" | "Alt" | "AltGraph" | "Meta" | "CapsLock"
}

// No other key works a button, so Tab and the browser's shortcuts are left alone.
fn keep_from_buttons(key: KeyboardEvent) {
  if @key_for_sound == key.key and key.key is "Enter" | " " { key.prevent_default() }
}

// A browser keeps the page silent after a reload, and can silence it at any time, as for a phone
// call. These listeners also hear the keys in a dialog, which never bubble out of it.
task watch_the_speaker {
  run while @is_cooking

  document.on_pointerup(_ => hear_touch(), capture: true)
  document.on_keydown(key => hear_key(key), capture: true)
  document.on_keyup(key => keep_from_buttons(key), capture: true)
  loop {
    speaker.check()
    await sleep(250ms)
  }
}

task chime {
  restart on @signal

  is_new = @signal != @last_signal
  @last_signal = @signal
  if @is_muted or not @is_cooking or not is_new { return }
  match @signal {
    :silence => {}
    :countdown(_) => speaker.ring(:pip)
    :pour(_) => speaker.ring(:go)
    :flip => speaker.ring(:flip)
    :done => speaker.ring(:done)
    :missed => speaker.ring(:missed)
  }
}

// A browser drops the lock whenever the tab is hidden.
task keep_the_screen_on {
  restart on stove.is_ticking

  _ = await Backlight.let_go()
  while stove.is_ticking {
    if Window.is_visible() { _ = await Backlight.keep_on() }
    await Window.wait_for(["visibilitychange"])
  }
}

// The cook's eyes are on the pan and both hands are busy, so the guide chimes and stays lit.
import browser
import ./backlight { Backlight }
import ./speaker
import ./stove

pub var is_muted = false

live is_cooking = stove.dish is not none
live signal = stove.cue.signal

// It starts as the signal from before a reload, so that isn't sounded twice.
var last_signal = @signal

// Sound is on, but the browser keeps the page silent.
pub live is_silenced = not @is_muted and not speaker.is_allowed

// Any press brings the sound back, and may have done so by the time that it's a click.
var was_silenced = false

pub fn begin_press_of_sound() { @was_silenced = @is_silenced }

pub fn press_sound() {
  if not @was_silenced and not @is_silenced { @is_muted = not @is_muted }
  @was_silenced = false
  speaker.prepare()
}

// A browser keeps the page silent after a reload, and can silence it at any time, as for a phone
// call. These listeners also hear the keys in a dialog, which never bubble out of it.
task watch_the_speaker {
  run while @is_cooking

  document.on_pointerup(_ => speaker.prepare(), capture: true)
  document.on_keydown(_ => speaker.prepare(), capture: true)
  loop {
    speaker.check()
    await sleep(250ms)
  }
}

task chime {
  restart on @signal

  is_new = @signal != @last_signal
  @last_signal = @signal
  if @is_muted or not @is_cooking or not is_new { return }
  match @signal {
    :silence => {}
    :countdown(_) => speaker.ring(:pip)
    :pour(_) => speaker.ring(:go)
    :flip => speaker.ring(:flip)
    :done => speaker.ring(:done)
    :missed => speaker.ring(:missed)
  }
}

// A browser drops the lock whenever the tab is hidden.
task keep_the_screen_on {
  restart on stove.is_ticking

  _ = await Backlight.let_go()
  while stove.is_ticking {
    if Window.is_visible() { _ = await Backlight.keep_on() }
    await Window.wait_for(["visibilitychange"])
  }
}

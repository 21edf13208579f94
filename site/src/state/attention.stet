// The cook's eyes are on the pan and both hands are busy, so the guide chimes and stays lit.
import ./backlight { Backlight }
import ./speaker
import ./stove

pub var is_muted = false

live signal = stove.cue.signal

// It starts as the signal from before a reload, so that isn't sounded twice.
var last_signal = @signal

// Sound is on, but the browser keeps the page silent.
pub live is_silenced = not @is_muted and not speaker.is_allowed

pub fn mute_or_unmute() { @is_muted = not @is_muted }

// A browser keeps the page silent after a reload, and can silence it at any time, as for a phone
// call. It takes a touch or a key to bring the sound back, which pressing.stet sees to.
task watch_the_speaker {
  run while stove.is_cooking

  loop {
    speaker.check()
    await sleep(250ms)
  }
}

task chime {
  restart on @signal

  is_new = @signal != @last_signal
  @last_signal = @signal
  if @is_muted or not stove.is_cooking or not is_new { return }
  match @signal {
    :silence => {}
    :countdown(_) => speaker.ring(:pip)
    :pour(_) => speaker.ring(:go)
    :flip => speaker.ring(:flip)
    :done => speaker.ring(:done)
    :missed => speaker.ring(:missed)
  }
}

// A browser drops the lock whenever the tab is hidden.
task keep_the_screen_on {
  restart on stove.is_ticking

  _ = await Backlight.let_go()
  while stove.is_ticking {
    if Window.is_visible() { _ = await Backlight.keep_on() }
    await Window.wait_for(["visibilitychange"])
  }
}

// Which touches and keys say that a pour is over. A press can't be taken back, so each is judged as
// it begins: by the time that it's a click, the sound may be back, or the next pour called.
import browser
import ./attention
import ./speaker
import ./stove

// Only the first touch is for sound. If the browser stays silent even so, the rest have to count.
var is_plea_answered = false
live is_sound_wanted = attention.is_silenced and not @is_plea_answered

var is_void = false

pub live is_open = stove.run.takes_press() and not stove.is_paused

fn begin() {
  @is_void = @is_sound_wanted or not @is_open
  @is_plea_answered = attention.is_silenced
}

// A screen reader's click may come with no touch or key before it.
pub fn finish() {
  if not @is_void and not @is_sound_wanted { stove.press() }
  (@is_void, @is_plea_answered) = (false, attention.is_silenced)
  speaker.prepare()
}

task watch_for_presses {
  run while stove.waits_for_cook

  document.on_pointerdown(_ => begin(), capture: true)
  document.on_keydown(key => if not key.repeat { begin() }, capture: true)
  loop {
    @is_plea_answered = false
    await until attention.is_silenced
    await until not attention.is_silenced
  }
}

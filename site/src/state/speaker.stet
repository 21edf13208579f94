// The guide's pips and chimes.
import browser

pub type Chime = pip | go | flip | done | missed

// A test can't hear the browser, so this has only bare calls, and every decision is made outside
// it.
pub port Speaker {
  state() -> AudioContextState?
  resume() within forever
  play_note(pitch: F64, delay: F64)
}

// Whether the browser was letting the page be heard at the last check.
pub var is_allowed = false

pub fn check() { @is_allowed = Speaker.state() == :running }

// A browser only allows sound that was prepared during a click or a key press.
pub action prepare() {
  overlap if running

  _ = await Speaker.resume()
  check()
}

pub fn ring(chime: Chime) {
  // Notes that were given to a sleeping context would all sound at once when it woke.
  if Speaker.state() != :running { return }
  for i, pitch in pitches(chime) { Speaker.play_note(pitch, 0.14 * F64(i)) }
}

table pitches(chime: Chime) -> List<F64> {
  :pip    => [660.0]
  :go     => [990.0]
  :flip   => [784.0, 988.0, 1175.0, 1568.0, 1175.0, 1568.0]
  :done   => [1175.0, 988.0, 784.0]
  :missed => [523.0, 370.0]
}

pub data WebAudio {}

var audio: AudioContext? = none

fn context() -> AudioContext? {
  if @audio is none and window.supports("AudioContext") { @audio = AudioContext() }
  @audio
}

pub WebAudio is Speaker {
  fn state(self) -> AudioContextState? { context()?.state }

  fn resume(self) -> Speaker.resume {
    sleeping = context() else return :ok
    await sleeping.resume() catch _ {}
    :ok
  }

  fn play_note(self, pitch: F64, delay: F64) {
    ready = context() else return
    start = ready.current_time + delay
    tone = OscillatorNode(ready, frequency: pitch, type: :triangle)
    volume = GainNode(ready)
    volume.gain.set_value_at_time(0.4, start)
    volume.gain.exponential_ramp_to_value_at_time(0.001, start + 0.4)
    tone.connect(volume)
    volume.connect(ready.destination)
    tone.start(start)
    tone.stop(start + 0.4)
  }
}

// The guide's pips and chimes. They're behind a port, so that a test can listen to them.
import browser

pub type Chime = pip | go | flip | done

pub port Speaker {
  // A browser only allows sound that was prepared during a click or a key press.
  prepare()
  ring(chime: Chime)
}

pub data WebAudio {}

var audio: AudioContext? = none

pub WebAudio is Speaker {
  fn prepare(self) { wake() }

  fn ring(self, chime: Chime) {
    // Notes that were given to a sleeping context would all sound at once when it woke.
    ready = context() else return
    if ready.state != :running { return }
    for i, pitch in pitches(chime) { play_note(ready, pitch, ready.current_time + 0.14 * F64(i)) }
  }
}

table pitches(chime: Chime) -> List<F64> {
  :pip  => [660.0]
  :go   => [990.0]
  :flip => [784.0, 988.0, 1175.0, 1568.0, 1175.0, 1568.0]
  :done => [1175.0, 988.0, 784.0]
}

fn context() -> AudioContext? {
  if @audio is none and window.supports("AudioContext") { @audio = AudioContext() }
  @audio
}

action wake() {
  overlap if running

  sleeping = context() else return
  await sleeping.resume() catch _ {}
}

fn play_note(context: AudioContext, pitch: F64, start: F64) {
  tone = OscillatorNode(context, frequency: pitch, type: :triangle)
  volume = GainNode(context)
  volume.gain.set_value_at_time(0.4, start)
  volume.gain.exponential_ramp_to_value_at_time(0.001, start + 0.4)
  tone.connect(volume)
  volume.connect(context.destination)
  tone.start(start)
  tone.stop(start + 0.4)
}

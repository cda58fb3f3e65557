// The terminal's chimes. None says anything that the sign doesn't.
import browser
import ./settings

pub type Chime = announcement | question | right | wrong

const seconds_between_notes = 0.16

var audio: AudioContext? = none

// Call this from a click, since a browser may not let a timer start the audio.
pub fn wake() {
  if not settings.has_sound or @audio is not none { return }
  if window.supports("AudioContext") { @audio = AudioContext() }
}

pub fn toggle() {
  settings.toggle_sound()
  wake()
}

pub fn ring(chime: Chime) {
  if not settings.has_sound { return }
  context = @audio else return
  for at, hertz in notes_of(chime) {
    play_note(context, hertz, context.current_time + F64(at) * seconds_between_notes)
  }
}

fn notes_of(chime: Chime) -> List<F64> {
  match chime {
    :announcement => [659.3, 523.3]
    :question => [440.0, 587.3, 740.0]
    :right => [523.3, 659.3, 784.0, 1046.5]
    :wrong => [233.1, 207.7]
  }
}

fn play_note(context: AudioContext, hertz: F64, start: F64) {
  tone = OscillatorNode(context, frequency: hertz, type: :sine)
  volume = GainNode(context)
  volume.gain.set_value_at_time(0.001, start)
  volume.gain.exponential_ramp_to_value_at_time(0.12, start + 0.015)
  volume.gain.exponential_ramp_to_value_at_time(0.001, start + 0.8)
  tone.connect(volume)
  volume.connect(context.destination)
  tone.start(start)
  tone.stop(start + 0.8)
}

// A chime for each drop that reaches an outlet, so that the rhythm can be heard.
import browser
import ./rules/channel { Glaze }
import ./rules/lattice { Outlet }
import ./rules/tile { Mark }

pub var is_on = false

// A browser allows sound only after a click or a key press, so this is made when it's turned on.
var audio: AudioContext? = none

pub fn toggle() {
  @is_on = not @is_on
  if @audio is none and window.supports("AudioContext") { @audio = AudioContext() }
}

// The glaze picks a note of a pentatonic scale, so that any two sound well together, and a higher
// outlet plays a higher octave.
fn frequency(glaze: Glaze, outlet: Outlet) -> F64 {
  semitones = [0, 4, 7, 9, 2][Int(glaze)] + 12 * (2 - Int(outlet))
  220.0 * 2.0.pow(F64(semitones) / 12.0)
}

expect frequency(:cobalt, :lower) == 220.0 and frequency(:cobalt, :upper) == 880.0
expect (frequency(:saffron, :middle) - 659.26).abs() < 0.01

pub fn ring(mark: Mark) {
  if not @is_on { return }
  context = @audio else return
  pitch = frequency(mark.drop.glaze, mark.outlet else return)
  strike(context, pitch, 0.11, 1.1)

  // A brief overtone that's out of tune is what makes it sound like pottery.
  strike(context, pitch * 2.76, 0.025, 0.22)
}

fn strike(context: AudioContext, pitch: F64, loudness: F64, seconds: F64) {
  now = context.current_time
  tone = OscillatorNode(context, frequency: pitch)
  volume = GainNode(context)
  volume.gain.set_value_at_time(0.0001, now)
  volume.gain.exponential_ramp_to_value_at_time(loudness, now + 0.005)
  volume.gain.exponential_ramp_to_value_at_time(0.0001, now + seconds)
  tone.connect(volume)
  volume.connect(context.destination)
  tone.start(now)
  tone.stop(now + seconds)
}

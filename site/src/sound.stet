// A few short tunes, made on the spot.
import browser
import storage

// Each note is a pitch in hertz, and they're played `beat` seconds apart.
pub table Tune | notes: List<F64>                            | beat: F64 {
  snip         | [880.0, 1320.0]                             | 0.03
  plop         | [330.0, 220.0]                              | 0.04
  heave        | [196.0, 247.0, 294.0]                       | 0.12
  tumble       | [233.0, 196.0, 156.0, 110.0]                | 0.13
  fanfare      | [392.0, 523.0, 659.0, 784.0, 659.0, 1047.0] | 0.12
}

live setting = storage.slot("sound", true)

pub live is_on = @setting.value

pub fn toggle() { @setting.set(not @is_on) }

// A browser allows sound only after a click or a key press, so this is made for the first tune.
var audio: AudioContext? = none

pub fn play(tune: Tune) {
  if not @is_on { return }
  if @audio is none and window.supports("AudioContext") { @audio = AudioContext() }
  context = @audio else return
  for i, pitch in tune.notes {
    pluck(context, pitch, context.current_time + F64(i) * tune.beat, 3.0 * tune.beat)
  }
}

fn pluck(context: AudioContext, pitch: F64, start: F64, seconds: F64) {
  tone = OscillatorNode(context, frequency: pitch, type: :triangle)
  volume = GainNode(context)
  volume.gain.set_value_at_time(0.12, start)
  volume.gain.exponential_ramp_to_value_at_time(0.001, start + seconds)
  tone.connect(volume)
  volume.connect(context.destination)
  tone.start(start)
  tone.stop(start + seconds)
}

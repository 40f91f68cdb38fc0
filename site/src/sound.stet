// Each colleague has a note of their own, so an endless storm can be heard repeating its tune.
import browser

// Semitones above the lowest note. Any of a pentatonic scale's notes sound well together.
const scale = [0, 2, 4, 7, 9]
const lowest_hertz = 330.0

// It starts off, since the player may well be in an office.
pub var is_on = false
var audio: AudioContext? = none

// A browser allows sound only after a click, so this is where it's set up.
pub fn toggle() {
  @is_on = not @is_on
  if @audio is none and window.supports("AudioContext") { @audio = AudioContext() }
  ping([5, 8])
}

pub fn ping(people: [Size]) {
  if not @is_on { return }
  context = @audio else return
  for place, person in people {
    semitones = person / scale.size * 12 + scale[person % scale.size]
    ring(context, lowest_hertz * 2.0.pow(F64(semitones) / 12.0), F64(place) * 0.04)
  }
}

fn ring(context: AudioContext, frequency: F64, delay: F64) {
  start = context.current_time + delay
  tone = OscillatorNode(context, frequency: frequency, type: :sine)
  volume = GainNode(context, gain: 0.0)
  volume.gain.set_value_at_time(0.08, start)
  volume.gain.exponential_ramp_to_value_at_time(0.001, start + 0.5)
  tone.connect(volume)
  volume.connect(context.destination)
  tone.start(start)
  tone.stop(start + 0.5)
}

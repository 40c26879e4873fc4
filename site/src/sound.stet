// The yelps of the guests, which climb a scale as the tingle travels.
import browser
import storage

const pentatonic_semitones = [0, 2, 4, 7, 9]
const lowest_hertz = 262.0

// A longer ripple starts again from the bottom, before it gets shrill.
const note_count = 13

live setting = storage.slot("sound", true)
pub live is_on = @setting.value

// A browser allows sound only after a click or a key press, so this is made for the first note.
var audio: AudioContext? = none

pub fn toggle() { @setting.set(not @is_on) }

pub fn yelp(note: Int) {
  if not @is_on { return }
  if @audio is none and window.supports("AudioContext") { @audio = AudioContext() }
  context = @audio else return
  start = context.current_time
  tone = OscillatorNode(context, type: :triangle)
  tone.frequency.set_value_at_time(hertz_of(note) * 0.75, start)
  tone.frequency.exponential_ramp_to_value_at_time(hertz_of(note), start + 0.06)
  volume = GainNode(context)
  volume.gain.set_value_at_time(0.16, start)
  volume.gain.exponential_ramp_to_value_at_time(0.001, start + 0.45)
  tone.connect(volume)
  volume.connect(context.destination)
  tone.start(start)
  tone.stop(start + 0.45)
}

// This waits for each note's turn, so that whoever is playing it can be stopped.
pub fn fanfare() {
  for note in [0, 2, 3, 5, 7, 8, 10] {
    yelp(note)
    await sleep(80ms)
  }
}

fn hertz_of(note: Int) -> F64 {
  step = note % note_count
  semitones = 12 * (step / 5) + pentatonic_semitones[step % 5]
  lowest_hertz * 2.0.pow(F64(semitones) / 12.0)
}

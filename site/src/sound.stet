// The scrape of the needle, and a note for each word.
import browser
import storage

// The notes climb a pentatonic scale. These are its steps, in semitones.
const scale = [0, 2, 4, 7, 9]
const lowest_note = 262.0
const scrape_seconds = 0.25

live setting = storage.slot("sound", true)
pub live is_on = @setting.value

// A browser allows sound only after a click or a key press, so this is made for the first one.
var audio: AudioContext? = none

pub fn toggle() { @setting.set(not @is_on) }

fn speaker() -> AudioContext? {
  if not @is_on { return none }
  if @audio is none and window.supports("AudioContext") { @audio = AudioContext() }
  @audio
}

pub fn scrape() {
  context = speaker() else return
  length = (context.sample_rate * scrape_seconds).to_int_clamped(1, 100_000)
  hiss = AudioBuffer(length: length, sample_rate: context.sample_rate)
  hiss.copy_to_channel(List.filled_by(length, _ => F32(Random.below(201) - 100) / 100.0), 0)

  source = AudioBufferSourceNode(context, buffer: hiss)
  filter = BiquadFilterNode(context, type: :bandpass, frequency: 2200 + Random.below(1400), q: 1.5)
  source.connect(filter)
  filter.connect(fading_output(context, 0.2, scrape_seconds))
  source.start()
}

pub fn chime(word_count: Int) {
  context = speaker() else return
  step = word_count - 1
  semitones = 12 * (step / scale.size) + scale[step % scale.size]
  tone = OscillatorNode(context, frequency: lowest_note, detune: 100 * semitones, type: :triangle)
  tone.connect(fading_output(context, 0.1, 1.2))
  tone.start()
  tone.stop(context.current_time + 1.2)
}

fn fading_output(context: AudioContext, volume: F64, seconds: F64) -> GainNode {
  output = GainNode(context)
  output.gain.set_value_at_time(volume, context.current_time)
  output.gain.exponential_ramp_to_value_at_time(0.002, context.current_time + seconds)
  output.connect(context.destination)
  output
}

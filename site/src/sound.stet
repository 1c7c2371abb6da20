// Chimes and barks, made from sliding tones.
import browser
import storage
import ./rules/runners { Breed }

live muting = storage.slot("muted", false)
pub live is_muted = @muting.value

var audio: AudioContext? = none

pub fn toggle() {
  @muting.set(not @is_muted)
  wake()
}

// A browser allows sound only after a click or a key press, so a handler has to call this first.
pub fn wake() {
  if @is_muted { return }
  if @audio is none and window.supports("AudioContext") { @audio = AudioContext() }
}

table voice(breed: Breed) -> F64 {
  :greyhound => 300.0
  :dalmatian => 240.0
  :poodle    => 560.0
  :corgi     => 420.0
}

pub fn bark(breed: Breed) {
  for delay in [0.0, 0.13] { tone(voice(breed) * 1.6, delay, length: 0.11, slide: 0.45) }
}

// Each gate rings a whole tone higher than the one before.
pub fn chime(gates_passed: Int) { tone(523.0 * 1.1225.powi(gates_passed), 0.0) }

pub fn finish(has_escaped: Bool) {
  tune = if has_escaped { [523.0, 659.0, 784.0, 1047.0] } else { [392.0, 370.0, 349.0, 262.0] }
  for i, pitch in tune { tone(pitch, 0.12 * F64(i + 1)) }
}

fn tone(pitch: F64, delay: F64, length: F64 = 0.45, slide: F64 = 1.0) {
  if @is_muted { return }
  context = @audio else return
  start = context.current_time + delay
  wave = OscillatorNode(context, type: :triangle)
  wave.frequency.set_value_at_time(pitch, start)
  wave.frequency.exponential_ramp_to_value_at_time(pitch * slide, start + length)
  volume = GainNode(context)
  volume.gain.set_value_at_time(0.16, start)
  volume.gain.exponential_ramp_to_value_at_time(0.004, start + length)
  wave.connect(volume)
  volume.connect(context.destination)
  wave.start(start)
  wave.stop(start + length)
}

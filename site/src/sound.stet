// The surf, and a few plucked notes for each landing. It's silent until the player asks for it.
import browser
import random
import storage
import ./rules/wave { Strength }

// A major pentatonic scale, in hertz.
const notes = [293.66, 329.63, 369.99, 440.0, 493.88, 587.33, 659.26]

live setting = storage.slot("sound", false)
pub live is_on = @setting.value

// A browser allows sound only after a click or a key press, so this is made when it's first used.
var audio: AudioContext? = none

pub fn toggle() {
  @setting.set(not @is_on)
  pluck(1)
}

fn speaker() -> AudioContext? {
  if not @is_on or not window.supports("AudioContext") { return none }
  if @audio is none { @audio = AudioContext() }
  @audio
}

// Noise that swells and brightens as the wave comes in, and dies away with the backwash.
pub fn surf(strength: Strength) {
  context = speaker() else return
  now = context.current_time
  noise = AudioBufferSourceNode(context, buffer: two_seconds_of_noise())

  filter = BiquadFilterNode(context, type: :lowpass, frequency: 250)
  filter.frequency.set_value_at_time(250, now)
  filter.frequency.exponential_ramp_to_value_at_time(700 + 450 * strength, now + 0.9)
  filter.frequency.exponential_ramp_to_value_at_time(400, now + 2.0)

  volume = GainNode(context)
  volume.gain.set_value_at_time(0, now)
  volume.gain.linear_ramp_to_value_at_time(0.08 + 0.04 * F64(strength), now + 0.8)
  volume.gain.linear_ramp_to_value_at_time(0, now + 2.0)

  noise.connect(filter)
  filter.connect(volume)
  volume.connect(context.destination)
  noise.start(now)
}

fn two_seconds_of_noise() -> AudioBuffer {
  var rng = random.new(0)
  buffer = AudioBuffer(length: 44_100, sample_rate: 22_050)
  buffer.copy_to_channel(Float32Array(List.filled_by(44_100, _ => F32(rng.float() * 2.0 - 1.0))), 0)
  buffer
}

// A run up the scale, which is longer the more boats are home.
pub fn pluck(boats_home: Size) {
  context = speaker() else return
  for i, frequency in notes[..boats_home + 2] {
    start = context.current_time + 0.09 * F64(i)
    string = OscillatorNode(context, frequency: frequency, type: :triangle)
    volume = GainNode(context)
    volume.gain.set_value_at_time(0.14, start)
    volume.gain.exponential_ramp_to_value_at_time(0.001, start + 0.9)
    string.connect(volume)
    volume.connect(context.destination)
    string.start(start)
    string.stop(start + 0.9)
  }
}

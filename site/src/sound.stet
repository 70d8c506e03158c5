// A few small sounds, all made of short tones.
import browser
import storage

// The slot's own notice would cover the field, so the page tells of a failed save itself.
live muted = storage.slot("muted", false, shows_notice: false)
pub live is_on = not @muted.value
pub live is_held = @muted.has_failed

// A browser allows sound only after a click or a key press, so this is made for the first tone.
var audio: AudioContext? = none

// The notes of a pentatonic scale, in hertz.
const scale = [392.0, 440.0, 523.25, 587.33, 659.25, 783.99, 880.0, 1046.5]

pub fn toggle() { @muted.set(@is_on) }

// A slot has no call to try again, but any change saves what it holds. Unlike `set`, a change
// starts from the newest setting, so an empty one can't undo what another tab has saved since.
pub fn retry() {
  if @is_held {
    @muted.change(_ => {})
  }
}

// This counts the player in to the look.
pub fn sprout() {
  for i in 0..3 { tone(0.3 * F64(i), 0.12, scale[i] / 2.0, scale[i], 0.06) }
}

pub fn trickle() {
  for i in 0..14 {
    pitch = 300.0 + F64(i * 137 % 350)
    tone(0.065 * F64(i), 0.07, pitch, pitch * 1.9, 0.035)
  }
}

// The chime climbs as a run of right answers gets longer.
pub fn chime(run: Int) {
  first = min(run, scale.size - 3)
  for i, pitch in scale[first..first + 3] { tone(0.08 * F64(i), 0.6, pitch, pitch, 0.1) }
}

pub fn thud() { tone(0.0, 0.4, 190.0, 80.0, 0.2) }

// The tone slides from one pitch to the other as it fades. Times are in seconds.
fn tone(delay: F64, length: F64, from: F64, to: F64, loudness: F64) {
  if not @is_on { return }
  if @audio is none and window.supports("AudioContext") { @audio = AudioContext() }
  context = @audio else return
  start = context.current_time + delay

  wave = OscillatorNode(context)
  wave.frequency.set_value_at_time(from, start)
  wave.frequency.exponential_ramp_to_value_at_time(to, start + length)
  volume = GainNode(context, gain: 0)
  volume.gain.set_value_at_time(0, start)
  volume.gain.linear_ramp_to_value_at_time(loudness, start + 0.01)
  volume.gain.exponential_ramp_to_value_at_time(0.001, start + length)
  wave.connect(volume)
  volume.connect(context.destination)
  wave.start(start)
  wave.stop(start + length)
}

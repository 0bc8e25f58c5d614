// A few notes, made on the spot.
import browser
import storage
import ./rules/verdict { Outcome }

live preference = storage.slot("sound", true)
pub live is_on = @preference.value

pub fn toggle() { @preference.set(not @is_on) }

// A browser allows sound only after a click or a key press, so this is made for the first note.
var audio: AudioContext? = none

// A longer rope sounds lower.
pub fn pluck(feet: Int) { play(24_000.0 / F64(feet + 40), 0.25) }

// Each flag rings a little higher than the last.
pub fn chime(flags_touched: Int) { play(523.0 * 1.26.powi(flags_touched), 0.9) }

pub fn announce(outcome: Outcome) {
  tune: List<F64> = match outcome {
    :crossed => [523.0, 659.0, 784.0, 1047.0]
    :missed_flags => [330.0, 262.0]
    :overloaded(_) | :hit_rock | :sank => [196.0, 139.0, 98.0]
  }

  for i, pitch in tune { play(pitch, 0.8, delay: F64(i) * 0.11) }
}

fn play(pitch: F64, seconds: F64, delay: F64 = 0.0) {
  if not @is_on { return }
  if @audio is none and window.supports("AudioContext") { @audio = AudioContext() }
  context = @audio else return
  start = context.current_time + delay
  tone = OscillatorNode(context, frequency: pitch, type: :triangle)
  volume = GainNode(context)
  volume.gain.set_value_at_time(0.1, start)
  volume.gain.exponential_ramp_to_value_at_time(0.001, start + seconds)
  tone.connect(volume)
  volume.connect(context.destination)
  tone.start(start)
  tone.stop(start + seconds)
}

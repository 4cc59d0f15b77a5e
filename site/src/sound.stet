// A few quiet sounds, all made from plain tones.
import browser
import ./saves
import ./scene { Scene }

// A browser allows sound only after a click or a key press, so this is made for the first note.
var audio: AudioContext? = none

// Ice groans as it advances and drips as it melts, and a boulder thuds as it lands.
pub fn accompany(scene: Scene) {
  if scene.after.snowfall > scene.before.snowfall { tone(150.0, 105.0, 0.0, 0.4, 0.09) }
  if scene.after.melt > scene.before.melt {
    tone(700.0, 1300.0, 0.05, 0.09, 0.04)
    tone(900.0, 1700.0, 0.2, 0.08, 0.03)
  }

  if scene.has_landing() { tone(190.0, 55.0, 0.32, 0.2, 0.22) }
}

pub fn celebrate() {
  for note, pitch in [392.0, 523.25, 659.25, 783.99] {
    tone(pitch, pitch, 0.13 * F64(note), 1.1, 0.07)
  }
}

// A tone slides from one pitch to another as it dies away. Its times are in seconds.
fn tone(from: F64, to: F64, delay: F64, length: F64, loudness: F64) {
  if not saves.is_sound_on { return }
  if @audio is none and window.supports("AudioContext") { @audio = AudioContext() }
  context = @audio else return
  start = context.current_time + delay
  wave = OscillatorNode(context, type: :triangle)
  wave.frequency.set_value_at_time(from, start)
  wave.frequency.exponential_ramp_to_value_at_time(to, start + length)
  volume = GainNode(context)
  volume.gain.set_value_at_time(0.0001, start)
  volume.gain.exponential_ramp_to_value_at_time(loudness, start + 0.015)
  volume.gain.exponential_ramp_to_value_at_time(0.0001, start + length)
  wave.connect(volume)
  volume.connect(context.destination)
  wave.start(start)
  wave.stop(start + length)
}

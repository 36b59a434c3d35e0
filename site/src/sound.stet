// A thud for a push, a whistle for a wave, and a few notes for the end.
import browser
import storage
import ./pile { Weight }
import ./spin { Band }

live saved_choice = storage.slot("sound", true)
pub live is_on = @saved_choice.value

var audio: AudioContext? = none

pub fn toggle() { @saved_choice.set(not @is_on) }

// A browser allows sound only once someone has clicked, so the page is silent until this is called.
pub fn wake() {
  if @is_on and @audio is none and window.supports("AudioContext") { @audio = AudioContext() }
}

pub fn thud(weight: Weight) { glide(260.0 - 45.0 * F64(weight), 50.0, 0.25) }

pub fn whistle(band: Band) {
  pitch = 150.0 + 45.0 * F64(Int(band))
  glide(pitch, 6.0 * pitch, 0.9)
}

pub fn fanfare() {
  for number, pitch in [392.0, 523.25, 659.25, 784.0] {
    glide(pitch, pitch, 0.8, delay: 0.12 * F64(number))
  }
}

fn glide(from: F64, to: F64, seconds: F64, delay: F64 = 0.0) {
  context = @audio else return

  // Every tab plays each push out, so a hidden one would be an echo.
  if not @is_on or not Window.is_visible() { return }
  start = context.current_time + delay
  tone = OscillatorNode(context, type: :triangle)
  tone.frequency.set_value_at_time(from, start)
  tone.frequency.exponential_ramp_to_value_at_time(to, start + seconds)
  volume = GainNode(context)
  volume.gain.set_value_at_time(0.16, start)
  volume.gain.exponential_ramp_to_value_at_time(0.001, start + seconds)
  tone.connect(volume)
  volume.connect(context.destination)
  tone.start(start)
  tone.stop(start + seconds)
}

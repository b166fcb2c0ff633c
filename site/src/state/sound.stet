// The rasp of a zipper, which is one click for each tooth that passes through the slider.
import browser
import storage

// A fast pull passes more teeth in a frame than an ear can tell apart.
const most_clicks = 4
const frame_seconds = 0.016
const click_seconds = 0.012

live setting = storage.slot("sound", true)
pub live is_on: Bool = @setting.value

var audio: AudioContext? = none

pub fn toggle() { @setting.set(not @is_on) }

// A browser allows sound only after a press, so this is called when a slider is taken hold of.
pub fn wake() {
  if @is_on and @audio is none and window.supports("AudioContext") { @audio = AudioContext() }
}

// Opening sounds a little higher than shutting, for which `teeth` is negative.
pub fn rasp(teeth: Int) {
  context = @audio else return
  if not @is_on { return }
  clicks = min(teeth.abs(), most_clicks)
  pitch = (if teeth > 0 { 1900.0 } else { 1500.0 }) + 120.0 * F64(clicks)
  for i in 0..clicks {
    at = context.current_time + frame_seconds * F64(i) / F64(clicks)
    click(context, at, pitch + F64(Random.below(700)))
  }
}

fn click(context: AudioContext, at: F64, pitch: F64) {
  tone = OscillatorNode(context, frequency: pitch, type: :sawtooth)
  tone.frequency.set_value_at_time(pitch, at)
  tone.frequency.exponential_ramp_to_value_at_time(pitch / 5.0, at + click_seconds)
  volume = GainNode(context)
  volume.gain.set_value_at_time(0.06, at)
  volume.gain.exponential_ramp_to_value_at_time(0.001, at + click_seconds)
  tone.connect(volume)
  volume.connect(context.destination)
  tone.start(at)
  tone.stop(at + click_seconds)
}

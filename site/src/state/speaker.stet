// The browser's sound, behind a port so that tests can listen to it.
import browser

const click_seconds = 0.012

pub port Speaker {
  // A browser ignores this until someone has pressed a key or a mouse button, or lifted a finger.
  wake()
  is_awake() -> Bool

  // Plays one click, this many seconds from now.
  click(delay: F64, pitch: F64)
}

var audio: AudioContext? = none

// This waits until the browser allows sound. If it never does, the card is just silent.
action resume(context: AudioContext) {
  restart if running

  await context.resume() catch _ { return }
}

pub data BrowserSpeaker {}

pub BrowserSpeaker is Speaker {
  fn wake(self) {
    if speaker.audio is none and window.supports("AudioContext") { speaker.audio = AudioContext() }
    if speaker.audio is some(context) and context.state != :running { resume(context) }
  }

  fn is_awake(self) -> Bool { speaker.audio?.state == :running }

  fn click(self, delay: F64, pitch: F64) {
    context = speaker.audio else return
    at = context.current_time + delay
    tone = OscillatorNode(context, frequency: pitch, type: :sawtooth)
    tone.frequency.set_value_at_time(pitch, at)
    tone.frequency.exponential_ramp_to_value_at_time(pitch / 5.0, at + click_seconds)
    volume = GainNode(context)
    volume.gain.set_value_at_time(0.06, at)
    volume.gain.exponential_ramp_to_value_at_time(0.001, at + click_seconds)
    tone.connect(volume)
    volume.connect(context.destination)
    tone.start(at)
    tone.stop(at + click_seconds)
  }
}

// The rasp of a zipper, which is one click for each tooth that passes through the slider.
import storage
import ./speaker { Speaker }

// A fast pull passes more teeth in a frame than an ear can tell apart.
const most_clicks = 4
const frame_seconds = 0.016

live setting = storage.slot("sound", true)
pub live is_on: Bool = @setting.value

pub fn toggle() { @setting.set(not @is_on) }

// A browser allows sound only after a press, or once a finger has lifted. So this is called when a
// slider is taken hold of, and when it's let go.
pub fn wake() {
  if @is_on { Speaker.wake() }
}

// Opening sounds a little higher than shutting, for which `teeth` is negative.
pub fn rasp(teeth: Int) {
  // A speaker that's asleep saves up its clicks, and plays them all at once when it wakes.
  claim before Speaker.click(_, _) { last Speaker.is_awake() returned true }

  if not @is_on or not Speaker.is_awake() { return }
  clicks = min(teeth.abs(), most_clicks)
  pitch = (if teeth > 0 { 1900.0 } else { 1500.0 }) + 120.0 * F64(clicks)
  for i in 0..clicks {
    Speaker.click(frame_seconds * F64(i) / F64(clicks), pitch + F64(Random.below(700)))
  }
}

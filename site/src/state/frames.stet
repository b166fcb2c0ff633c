// Moves the sliders and the cloth on, a frame at a time, for as long as any of them is moving.
import ../rules/pile { Pile }
import ../rules/track { most_teeth }
import ../rules/zipper { Zipper }
import ./desk
import ./gliding
import ./running
import ./work

// Of a glide and of a run, in teeth a second.
const speed = 120.0

pub live is_moving = gliding.is_gliding or not desk.pile.is_at_rest()

pub fn wants_calm() -> Bool { Window.matches_media("(prefers-reduced-motion: reduce)") }

task animate {
  run while @is_moving or running.is_running

  is_calm = wants_calm()
  var last_frame = await Window.next_frame()
  loop {
    now = await Window.next_frame()
    advance(now - last_frame, is_calm)
    last_frame = now
  }
}

// `gap` is the milliseconds since the last frame.
fn advance(gap: F64, is_calm: Bool) {
  // Whatever this moves, it moves by a pull. app.stet explains these two claims.
  claim never uses Zipper.slide_to except [Pile.pull]
  claim never uses Pile.refit except [work.take_up_saved]

  // A hidden tab gets no frames, so a long gap moves things no more than a short one.
  seconds = min(gap, 34.0) / 1000.0
  teeth = if is_calm { most_teeth } else { (seconds * speed).round().to_int_clamped(1, 9) }
  gliding.advance(teeth)
  running.advance(max(gap.round().to_int_clamped(), 1), teeth)
  if is_calm { desk.settle() } else { desk.sway(seconds) }
}

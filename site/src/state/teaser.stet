// A newcomer sees the sample start to open, unless they've already begun on it themselves.
import ../art/sample { sample_card }
import ../rules/pile { Slider }
import ./desk
import ./frames
import ./gliding
import ./hand
import ./visit

const delay = 600ms

// The sample's first slider stops at this tooth of its 118, which leaves a third for them to pull.
const last_tooth = 76

pub fn play() {
  // To someone who has just left a run, this would look as if that hadn't ended.
  if visit.came_from_run { return }
  await sleep(delay)
  if is_untouched() and not frames.wants_calm() {
    gliding.start(Slider { sheet: 0, zipper: 0 }, last_tooth)
  }
}

fn is_untouched() -> Bool {
  desk.pile.lifted == 0
    and desk.pile.layers[0].is_shut()
    and not hand.is_pressed
    and desk.card == sample_card()
}

// Sliders that are moving by themselves, as one does after a tap or a key.
import ../rules/pile { Slider }
import ./desk
import ./running

// The tooth that each is going to.
var goals = Map<Slider, Int>()

pub live is_gliding = not @goals.is_empty()

// Where a slider is going, or where it is if it's still.
pub fn goal_of(slider: Slider) -> Int { @goals.get(slider) else desk.pile.zipper(slider).parted }

pub fn start(slider: Slider, goal: Int) {
  running.stop()
  @goals[slider] = goal
}

pub fn stop(slider: Slider) { _ = @goals.swap_remove(slider) }
pub fn stop_in(sheet: Int) { @goals.retain((slider, _) => slider.sheet != sheet) }
pub fn stop_all() { @goals.clear() }

// A slider that glides is pulled too, a few teeth at a time, under the cloth as it then is.
pub fn advance(teeth: Int) {
  for slider, goal in copy @goals {
    from = desk.pile.zipper(slider).parted
    next = goal.clamp(from - teeth, from + teeth)
    got_there = desk.pull(slider, next)
    if not got_there or next == goal { stop(slider) }
  }
}

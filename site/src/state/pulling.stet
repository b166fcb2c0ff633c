// Working a slider, by dragging it, tapping it or pressing keys.
//
// Each of those claims that it never lays a sheet afresh, so whatever it moves, it moves by a pull.
// The claims have to let off `work.take_up_saved`, which hears other tabs, since any code that
// reads the card counts as setting that up.
import ../rules/geometry { Point }
import ../rules/grip { tooth_toward }
import ../rules/pile { Pile, Slider }
import ../rules/zipper { Zipper }
import ./desk
import ./gliding
import ./running
import ./sound
import ./work

const teeth_per_key = 6

data Grip {
  slider: Slider,

  // From the slider to the hand, when it took hold.
  offset: Point,

  // Where the hand has dragged it to. A tap is never passed on as a drag, so it leaves this none.
  hand: Point? = none,
}

var grip: Grip? = none

pub live is_holding = @grip is not none

// Where the hand is, if it's dragging this slider.
pub fn hand_on(slider: Slider) -> Point? {
  if @grip is some(grip) and grip.slider == slider { grip.hand } else { none }
}

pub fn take_hold(slider: Slider, at: Point) {
  claim never uses Zipper.slide_to except [Pile.pull]
  claim never uses Pile.refit except [work.take_up_saved]

  running.stop()
  if not desk.pile.can_pull(slider) { return desk.tell_blocked() }
  sound.wake()
  offset = at - desk.pile.zipper(slider).slider().at
  @grip = Grip { slider, offset }
}

pub fn drag(to: Point) {
  claim never uses Zipper.slide_to except [Pile.pull]
  claim never uses Pile.refit except [work.take_up_saved]

  held = @grip else return
  @grip = Grip { ..held, hand: to }
  goal = tooth_toward(desk.pile.zipper(held.slider), to - held.offset)
  running.stop()
  gliding.stop(held.slider)
  _ = desk.pull(held.slider, goal)
}

pub fn let_go() {
  claim never uses Zipper.slide_to except [Pile.pull]
  claim never uses Pile.refit except [work.take_up_saved]

  held = @grip else return
  sound.wake()
  if held.hand is none { toggle(held.slider) }
  drop()
}

// Leaves the slider where it is.
pub fn drop() { @grip = none }

// Opens a zipper as far as it goes, or shuts one that can open no further.
fn toggle(slider: Slider) {
  zipper = desk.pile.zipper(slider)
  is_opening = gliding.goal_of(slider) > zipper.parted
  is_stuck = zipper.parted > 0 and desk.pile.furthest(slider, zipper.last()) == zipper.parted
  gliding.start(slider, if is_opening or is_stuck { 0 } else { zipper.last() })
}

// Returns whether the key is one that works a slider.
pub fn press_key(slider: Slider, key: Str) -> Bool {
  claim never uses Zipper.slide_to except [Pile.pull]
  claim never uses Pile.refit except [work.take_up_saved]

  last = desk.pile.zipper(slider).last()
  match key {
    "ArrowRight" | "ArrowUp" =>
      gliding.start(slider, min(gliding.goal_of(slider) + teeth_per_key, last))
    "ArrowLeft" | "ArrowDown" =>
      gliding.start(slider, max(gliding.goal_of(slider) - teeth_per_key, 0))
    "End" => gliding.start(slider, last)
    "Home" => gliding.start(slider, 0)
    "Enter" | " " => toggle(slider)
    else => return false
  }

  sound.wake()
  true
}

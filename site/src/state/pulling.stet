// Working a slider, by dragging it, tapping it or pressing keys.
import ../rules/geometry { Point }
import ../rules/grip { tooth_toward }
import ../rules/pile { Pile, Slider }
import ../rules/zipper { Zipper }
import ./desk
import ./gliding
import ./running
import ./sound
import ./work

const teeth_per_key = 6

pub type Gesture = take_hold(Slider, Point) | drag(Point) | let_go | press_key(Slider, KeyEvent)

data Grip {
  slider: Slider,

  // From the slider to the hand, when it took hold.
  offset: Point,

  // Where the hand has dragged it to. A tap is never passed on as a drag, so it leaves this none.
  hand: Point? = none,
}

var grip: Grip? = none

pub live is_holding = @grip is not none

// Where the hand is, if it's dragging this slider.
pub fn hand_on(slider: Slider) -> Point? {
  if @grip is some(grip) and grip.slider == slider { grip.hand } else { none }
}

pub fn perform(gesture: Gesture) {
  // Whatever this moves, it moves by a pull. app.stet explains these two claims.
  claim never uses Zipper.slide_to except [Pile.pull]
  claim never uses Pile.refit except [work.take_up_saved]

  match gesture {
    :take_hold(slider, at) => take_hold(slider, at)
    :drag(to) => drag(to)
    :let_go => let_go()
    :press_key(slider, event) => press_key(slider, event)
  }
}

fn take_hold(slider: Slider, at: Point) {
  running.stop()
  if not desk.pile.can_pull(slider) { return desk.tell_blocked() }
  sound.wake()
  offset = at - desk.pile.zipper(slider).slider().at
  @grip = Grip { slider, offset }
}

fn drag(to: Point) {
  held = @grip else return
  @grip = Grip { ..held, hand: to }
  goal = tooth_toward(desk.pile.zipper(held.slider), to - held.offset)
  running.stop()
  gliding.stop(held.slider)
  _ = desk.pull(held.slider, goal)
}

fn let_go() {
  held = @grip else return
  sound.wake()
  if held.hand is none { toggle(held.slider) }
  drop()
}

// Leaves the slider where it is.
pub fn drop() { @grip = none }

// Opens a zipper as far as it goes, or shuts one that can open no further.
fn toggle(slider: Slider) {
  zipper = desk.pile.zipper(slider)
  is_opening = gliding.goal_of(slider) > zipper.parted
  is_stuck = zipper.parted > 0 and desk.pile.furthest(slider, zipper.last()) == zipper.parted
  gliding.start(slider, if is_opening or is_stuck { 0 } else { zipper.last() })
}

fn press_key(slider: Slider, event: KeyEvent) {
  last = desk.pile.zipper(slider).last()
  match event.key {
    "ArrowRight" | "ArrowUp" =>
      gliding.start(slider, min(gliding.goal_of(slider) + teeth_per_key, last))
    "ArrowLeft" | "ArrowDown" =>
      gliding.start(slider, max(gliding.goal_of(slider) - teeth_per_key, 0))
    "End" => gliding.start(slider, last)
    "Home" => gliding.start(slider, 0)
    "Enter" | " " => toggle(slider)
    else => return
  }

  sound.wake()
  event.prevent_default()
}

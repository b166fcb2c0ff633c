// The card that's on the desk, and how far each of its zippers is open.
import ../rules/card { Card }
import ../rules/opener { Opener, next_to_open }
import ../rules/outlook { Outlook }
import ../rules/pile { Holder, Pile, Slider }
import ../rules/track { most_teeth }
import ../rules/zipper { Zipper }
import ./hand
import ./notices
import ./sound
import ./work

// In teeth a second.
const glide_speed = 120.0

pub var card: Card = work.card
pub var pile = first_pile()

fn first_pile() -> Pile { Pile(@card.tracks()) }

live tracks = @card.tracks()
pub live outlook = Outlook(@tracks)

// The rules are proved of the pile, and the card is what's drawn, so the two have to match.
tested claim @pile.tracks() == @card.tracks()

// The sliders that are running by themselves, and the tooth that each is going to.
var glides = Map<Slider, Int>()

// A run of "Open it for me".
var opener = Opener()
pub live is_running = @opener.is_running
pub live has_more_to_open = next_to_open(@pile) is not none

// While a run lasts it has the sliders to itself, and only a friend's screen has one.
tested claim if @is_running { @glides.is_empty() and @pile.holder == :friend }

pub live sheets_in_view = @pile.sheets_in_view()

// The maker stays with the sheet that they were working on, wherever that has moved to.
pub fn lay_out(take card: Card) {
  top = @card.sheets[@pile.lifted].id
  @card = card
  @pile.refit(@card.tracks())
  lift(@card.sheets.find_where(sheet => sheet.id == top) else @pile.lifted)
}

// Puts a card in front of someone, with every sheet on and its zippers shut.
pub fn hand_to(holder: Holder, take card: Card) {
  lay_out(card)
  @pile.hand_to(holder)
}

// Takes off the sheets above this one.
pub fn lift(sheet: Int) {
  let_go()
  @pile.lift(sheet)
}

// Puts every sheet back, with its zippers shut.
pub fn put_back() {
  let_go()
  @pile.put_back()
}

// Whatever was held or running may be about to go.
fn let_go() {
  hand.abandon()
  @glides.clear()
  stop_run()
}

pub fn start_run() {
  sound.wake()
  @glides.clear()
  @opener.start(@pile)
}

pub fn stop_run() { @opener.stop() }

pub fn flatten(sheet: Int) {
  @glides.retain((slider, _) => slider.sheet != sheet)
  if not @pile.layers[sheet].is_shut() { @pile.flatten(sheet) }
}

// Pulls a slider as far toward a tooth as it will go, and returns whether it got there.
pub fn pull(slider: Slider, goal: Int) -> Bool {
  stop_run()
  _ = @glides.swap_remove(slider)
  slide(slider, goal) == goal
}

fn slide(slider: Slider, goal: Int) -> Int {
  from = @pile.zipper(slider).parted
  reached = @pile.pull(slider, goal)
  sound.rasp(reached - from)
  reached
}

// Sends a slider toward a tooth by itself.
pub fn glide(slider: Slider, goal: Int) {
  stop_run()
  @glides[slider] = goal
}

// Where a slider is going, or where it is if it's still.
pub fn goal_of(slider: Slider) -> Int { @glides.get(slider) else @pile.zipper(slider).parted }

pub live is_moving = not @glides.is_empty() or not @pile.is_at_rest()

pub fn wants_calm() -> Bool { Window.matches_media("(prefers-reduced-motion: reduce)") }

task animate {
  run while @is_moving or @is_running

  is_calm = wants_calm()
  var last_frame = await Window.next_frame()
  loop {
    now = await Window.next_frame()

    // A hidden tab gets no frames, so a long gap moves things no more than a short one.
    gap = now - last_frame
    seconds = min(gap, 34.0) / 1000.0
    last_frame = now
    teeth = if is_calm { most_teeth } else { (seconds * glide_speed).round().to_int_clamped(1, 9) }
    advance_glides(teeth)
    if @is_running { advance_run(max(gap.round().to_int_clamped(), 1), teeth) }
    if is_calm { @pile.settle() } else { @pile.sway(seconds) }
  }
}

// A slider that runs by itself is pulled too, a few teeth at a time, under the cloth as it then is.
fn advance_glides(teeth: Int) {
  claim never uses Zipper.slide_to except [Pile.pull]
  claim never uses Pile.refit except [work.take_up_saved]

  for slider, goal in copy @glides {
    from = @pile.zipper(slider).parted
    next = goal.clamp(from - teeth, from + teeth)
    reached = slide(slider, next)
    if reached != next { tell_blocked() }
    if reached != next or reached == goal { _ = @glides.swap_remove(slider) }
  }
}

fn advance_run(milliseconds: Int, teeth: Int) {
  claim never uses Zipper.slide_to except [Pile.pull]
  claim never uses Pile.refit except [work.take_up_saved]

  sound.rasp(@opener.step(edit @pile, milliseconds, teeth))
}

pub fn tell_blocked() {
  notices.say("The cloth above is in the way. Open it further, if it will go.")
}

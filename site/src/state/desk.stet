// The card that's on the desk, and how far each of its zippers is open.
import ../rules/card { Card }
import ../rules/opener { Opener }
import ../rules/outlook { Outlook }
import ../rules/pile { Holder, Pile, Slider }
import ./gliding
import ./hand
import ./notices
import ./running
import ./sound
import ./work

pub var card: Card = work.card
pub var pile = first_pile()

// A claim in app.stet names this as the only way to make a new pile for the desk.
fn first_pile() -> Pile { Pile(@card.tracks()) }

live tracks = @card.tracks()
pub live outlook = Outlook(@tracks)

// The rules are proved of the pile, and the card is what's drawn, so the two have to match.
tested claim @pile.tracks() == @card.tracks()

pub live sheets_in_view = @pile.sheets_in_view()

// The maker stays with the sheet that they were working on, wherever that has moved to.
pub fn lay_out(take card: Card) {
  top = @card.sheets[@pile.lifted].id
  @card = card
  @pile.refit(@card.tracks())
  lift(@card.sheets.find_where(sheet => sheet.id == top) else @pile.lifted)
}

// Puts a card in front of someone, with every sheet on and its zippers shut.
pub fn hand_to(holder: Holder, take card: Card) {
  lay_out(card)
  @pile.hand_to(holder)
}

// Takes off the sheets above this one.
pub fn lift(sheet: Int) {
  let_go()
  @pile.lift(sheet)
}

// Puts every sheet back, with its zippers shut.
pub fn put_back() {
  let_go()
  @pile.put_back()
}

// Whatever was held or moving may be about to go.
fn let_go() {
  hand.abandon()
  gliding.stop_all()
  running.stop()
}

pub fn flatten(sheet: Int) {
  gliding.stop_in(sheet)
  if not @pile.layers[sheet].is_shut() { @pile.flatten(sheet) }
}

// Pulls a slider as far toward a tooth as it will go, and returns whether it got there. If it
// didn't, a notice says why.
pub fn pull(slider: Slider, goal: Int) -> Bool {
  from = @pile.zipper(slider).parted
  reached = @pile.pull(slider, goal)
  sound.rasp(reached - from)
  if reached != goal { tell_blocked() }
  reached == goal
}

// Lets a run pull the slider whose turn it is, for one frame.
pub fn pull_for(edit opener: Opener, milliseconds: Int, teeth: Int) {
  sound.rasp(opener.step(edit @pile, milliseconds, teeth))
}

pub fn sway(seconds: F64) { @pile.sway(seconds) }
pub fn settle() { @pile.settle() }

pub fn tell_blocked() {
  notices.say("The cloth above is in the way. Open it further, if it will go.")
}

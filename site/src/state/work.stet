// The maker's own card, which is kept in the browser, and its steps for Undo.
import storage
import extra/undo as history
import ../art/sample { sample_card }
import ../rules/card { Card }
import ./desk
import ./visit

// A browser that's killed can lose a minute of saves, unless they're in the area `:unsent`. Earlier
// builds didn't use that, so a card of theirs stands in until there's one here.
live earlier = storage.slot("card", sample_card())
live saved = storage.slot("card", @earlier.value, area: :unsent, on.outside_change: take_up_saved())

pub var card: Card = @saved.value
var steps = history.History<Card>.new(max_steps: 200)

// The card as it was when the maker began to type. That becomes a step once they've stopped.
var before_typing: Card? = none
live has_typed = @before_typing is some(before) and before != @card

pub live can_undo = @has_typed or @steps.can_undo()
pub live can_redo = not @has_typed and @steps.can_redo()

// Makes a change to the card, as one step for Undo.
pub fn change_to(take changed: Card) {
  if changed == @card { return }
  stop_typing()
  @steps.record(replace(edit @card, changed))
  save()
}

// Makes a change that's part of a spell of typing.
pub fn type_to(take changed: Card) {
  before = replace(edit @card, changed)
  if @before_typing is none { @before_typing = before }
  save()
}

pub fn stop_typing() {
  if @before_typing.take() is some(before) and before != @card { @steps.record(before) }
}

pub fn undo() {
  stop_typing()
  if @steps.undo(edit @card) { save() }
}

pub fn redo() {
  stop_typing()
  if @steps.redo(edit @card) { save() }
}

fn save() {
  @saved.set(@card)
  desk.lay_out(@card)
}

// Another tab has changed the card, or what a crash took has come back. The old steps go, or Undo
// would erase that work.
fn take_up_saved() {
  @steps.clear()
  @before_typing = none
  @card = @saved.value
  if visit.purpose == :making { desk.lay_out(@card) }
}

// The maker's own card, which is kept in the browser, and its steps for Undo.
import storage
import extra/undo as history
import ../art/sample { sample_card }
import ../rules/card { Card }
import ./desk
import ./visit

// A browser that's killed can lose a minute of saves, unless they're in the area `:unsent`. Earlier
// builds didn't use that, so a card of theirs stands in until there's one here.
live earlier = storage.slot("card", sample_card())
live saved = storage.slot("card", @earlier.value, area: :unsent, on.outside_change: take_up_saved())

pub var card: Card = @saved.value
var steps = history.History<Card>.new(max_steps: 200)

pub live can_undo = @steps.can_undo()
pub live can_redo = @steps.can_redo()

// Makes a change to the card, as one step for Undo.
pub fn change_to(take changed: Card) {
  if changed == @card { return }
  @steps.record(replace(edit @card, changed))
  save()
}

pub fn undo() {
  if @steps.undo(edit @card) { save() }
}

pub fn redo() {
  if @steps.redo(edit @card) { save() }
}

fn save() {
  @saved.set(@card)
  desk.lay_out(@card)
}

// Another tab has changed the card, or what a crash took has come back. The old steps go, or Undo
// would erase that work.
fn take_up_saved() {
  @steps.clear()
  @card = @saved.value
  if visit.purpose == :making { desk.lay_out(@card) }
}

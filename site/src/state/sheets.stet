// Changing the stack of sheets, and the cloth of the one that's being worked on.
import extra/sortable { Move }
import ../rules/card { Card }
import ../rules/supplies { Cloth }
import ./desk
import ./kit
import ./work

// The sheets above this one have been lifted off.
pub live chosen = desk.card.sheets[desk.pile.lifted]

// The Message tool shows the bottom sheet, so choosing another puts it down.
pub fn choose(position: Int) {
  if kit.tool == :message and position < desk.card.bottom() { kit.pick_tool(:zipper) }
  desk.lift(position)
}

pub fn add() {
  var card = work.card
  card.add_sheet()
  work.change_to(card)
  desk.lift(desk.card.bottom())
}

pub fn remove_chosen() {
  var card = work.card
  card.remove_sheet(@chosen.id)
  work.change_to(card)
}

pub fn reorder(move: Move<u8>) {
  var sheets = work.card.sheets
  move.apply(edit sheets, sheet => sheet.id)
  work.change_to(Card { ..work.card, sheets })
}

pub fn pick_cloth(cloth: Cloth) {
  var card = work.card
  card.sheets[desk.pile.lifted].cloth = cloth
  work.change_to(card)
}

// Undo brings the old card back, so there's no need to ask first.
pub fn start_over(take card: Card) {
  work.change_to(card)
  desk.put_back()
}

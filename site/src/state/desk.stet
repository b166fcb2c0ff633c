// The card that's on the desk, and how far each of its zippers is open.
import ../art/sample { sample_card }
import ../rules/pile { Pile }

pub var card = sample_card()
pub var pile = Pile(@card.tracks())

// The sheets that can be seen, from the top. There's no need to draw what's under a shut one.
pub live sheets_in_view = in_view(@pile)

fn in_view(pile: Pile) -> List<Int> {
  var sheets = List<Int>()
  for sheet in pile.lifted..pile.layers.size {
    sheets.push(sheet)
    if pile.layers[sheet].zippers.all(zipper => zipper.parted == 0) { break }
  }

  sheets
}

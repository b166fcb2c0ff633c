// Writing the card's message.
import unicode
import ../rules/card { Wording, most_characters }
import ../rules/supplies { Thread }
import ./kit
import ./notices
import ./work

// What's in the box while the card has no message, which can only be spaces and line breaks.
var blank = ""

pub live text: Text = work.card.message?.text else @blank
pub live thread: Thread = work.card.message?.thread else kit.thread

// Returns false, and changes nothing, if the text is too long.
pub fn write(typed: Text) -> Bool {
  wording = Wording.of(typed) else {
    count = unicode.grapheme_count(typed)
    notices.say(
      "A message holds {most_characters} characters at most, and that would make {count}."
    )
    return false
  }

  // A message that's wiped and written again keeps its color.
  kit.pick_thread(@thread)
  var card = work.card
  card.write(wording, @thread)
  @blank = if card.message is none { typed } else { "" }
  work.type_to(card)
  true
}

pub fn dye(color: Thread) {
  var card = work.card
  if edit card.message is some(message) { message.thread = color }
  work.change_to(card)
}

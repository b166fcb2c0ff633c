// The box in which the message is typed. It's drawn for as long as the Message tool is in hand.
import unicode
import widgets/shortcuts
import ../rules/card { most_characters }
import ../state/desk
import ../state/typing
import ../state/work

pub view MessageBox() {
  // What's in the box while an input method is composing. The card gets only what's finally chosen.
  var draft: Text? = none
  var is_over_selection = false
  live bottom = desk.card.bottom()

  task show_bottom_sheet {
    restart on @bottom, desk.pile.lifted

    desk.lift(@bottom)
  }

  fn take_input(typed: Text, is_composing: Bool) {
    @draft = if is_composing { typed } else { none }
    if not is_composing { write(typed) }
  }

  // The browser doesn't bring back a selection that a draft replaced, even if that's given up.
  fn end_draft(typed: Text, chosen: Str) {
    @draft = none
    if chosen.is_empty() and @is_over_selection { return_caret(typed) } else { write(typed) }
  }

  <div class="message-box">
    <textarea
      id="message"
      aria-label="Your message"
      aria-describedby="message-count"
      placeholder="Happy birthday, with all our love"
      dir="auto"
      rows="5"
      autofocus
      value={@draft else typing.text}
      on.input={take_input(value, event.is_composing)}
      on.compositionstart={@is_over_selection = event.selection is some((from, to)) and from < to}
      on.compositionend={end_draft(value, event.text)}
      on.keydown={press(event)}
      on.focus={work.stop_typing()}
    ></textarea>
    <small id="message-count">"{unicode.grapheme_count(typing.text)} of {most_characters}"</small>
  </div>
}

fn write(typed: Text) {
  if not typing.write(typed) { return_caret(typed) }
}

// Putting the old text back would send the caret to its end, so it's returned to where they differ.
fn return_caret(typed: Text) {
  var same = 0
  while same < min(typed.size, typing.text.size) and typed[same] == typing.text[same] { same += 1 }
  Window.place_caret("message", typing.text.first_bytes(same))
}

// The page's shortcuts leave these keys to a text field, whose own steps aren't the card's.
fn press(event: KeyEvent) {
  match (shortcuts.keys_of(event) else return)[..] {
    "mod+z" => work.undo()
    "mod+shift+z" | "mod+y" => work.redo()
    else => return
  }

  event.prevent_default()
}

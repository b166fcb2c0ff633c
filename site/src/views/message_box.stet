// The box in which the message is typed. It's drawn for as long as the Message tool is in hand.
import unicode
import widgets/shortcuts
import ../rules/card { most_characters }
import ../state/desk
import ../state/typing
import ../state/work

pub view MessageBox() {
  live bottom = desk.card.sheets.size - 1

  task show_bottom_sheet {
    restart on @bottom, desk.pile.lifted

    desk.lift(@bottom)
  }

  <div class="message-box">
    <textarea
      id="message"
      aria-label="Your message"
      aria-describedby="message-count"
      placeholder="Happy birthday, with all our love"
      dir="auto"
      rows="5"
      autofocus
      value={typing.text}
      on.input={write(value)}
      on.keydown={press(event)}
      on.focus={work.stop_typing()}
    ></textarea>
    <small id="message-count">"{unicode.grapheme_count(typing.text)} of {most_characters}"</small>
  </div>
}

// Putting the old text back would send the caret to its end, so it's returned to where they differ.
fn write(typed: Text) {
  if typing.write(typed) { return }
  var same = 0
  while same < min(typed.size, typing.text.size) and typed[same] == typing.text[same] { same += 1 }
  Window.place_caret("message", typing.text.first_bytes(same))
}

// The page's shortcuts leave these keys to a text field, whose own steps aren't the card's.
fn press(event: KeyEvent) {
  match (shortcuts.keys_of(event) else return)[..] {
    "mod+z" => work.undo()
    "mod+shift+z" | "mod+y" => work.redo()
    else => return
  }

  event.prevent_default()
}

// Two guesses at how wide a character is in ordinary type, in the alphabet's units. Neither asks
// the browser, so every screen agrees, and type that turns out wider in some browser is made
// smaller there. They can't be made one, since changing either would move text on cards that have
// been sent.
import unicode

// This is the older and rougher guess. Emoji and Asian scripts are wider. It's also the room that's
// kept to by Words that were once typed.
pub fn width_in_words(character: Char) -> F64 {
  if character < '\u{2000}' { 8.0 } else { 14.0 }
}

// This one tells more kinds apart, and errs on the wide side. It takes a whole character, as a
// reader would count one.
pub fn width_in_message(character: Str) -> F64 {
  first = character.chars.list()[0]
  is_wide = unicode.display_width(character) > 1
  if not unicode.is_letter(first) {
    if is_wide or first >= '\u{2100}' { 16.5 } else { 9.5 }
  } else if is_wide {
    13.5
  } else if unicode.is_upper(first) {
    11.5
  } else {
    9.0
  }
}

// Places a phrase on the card, and embroiders it there.
import ../rules/geometry { Point, card_width, point }
import ./alphabet { embroidered, is_accent, letter_height, thread_width }
import ./type_widths { width_in_words }

const side_margin = 40.0

// Where a phrase ends up, once it has been shrunk and moved to fit between the card's sides.
pub data Setting { center: Point, width: F64, height: F64 }

// The setting of Words. A message's are worked out in writing.stet.
pub fn setting_of(phrase: Str, center: Point, height: F64) -> Setting {
  (characters, scale) = (phrase.chars.list(), height / letter_height)
  (_, stitched) = embroidered(phrase)
    else return between_sides(characters.sum(width_in_words) * scale, center, height)
  if was_once_typed(characters) {
    return in_old_room(characters, stitched * scale, center, height)
  }

  between_sides(stitched * scale, center, height)
}

fn between_sides(natural: F64, center: Point, height: F64) -> Setting {
  width = min(natural, card_width - 2.0 * side_margin)
  slack = (card_width - width) / 2.0 - side_margin
  Setting {
    center: point(center.x.clamp(card_width / 2.0 - slack, card_width / 2.0 + slack), center.y),
    width,
    height: if width < natural { height * width / natural } else { height },
  }
}

// Returns none if the alphabet lacks any of the phrase's characters.
pub fn lettered(phrase: Str, setting: Setting) -> List<List<Point>>? {
  (lines, width) = try embroidered(phrase)
  middle = point(width, letter_height) / 2.0
  lines.map(
    line => line.map(at => setting.center + (at - middle) * (setting.height / letter_height))
  )
}

// The rest of this file is the rule for Words that were once set in ordinary type.

// A phrase with any other character may have been sent while the alphabet lacked it, and a card
// doesn't say when it was made. So nothing may be added to these.
const first_alphabet = "ABCDEFGHIJKLMNOPQRSTUVWXYZ 0123456789.,:!?'’-+&()"

// Type seldom reached the corners of its room, which may be under the cloth, and capitals would.
const share_of_room = 0.95

fn was_once_typed(characters: [Char]) -> Bool {
  not characters.all(character => first_alphabet.contains("{character.upper_ascii()}"))
}

// They keep to the room that they had in type, thread and all. An accent that was typed apart from
// its letter adds none, so that it makes no difference.
fn in_old_room(characters: [Char], natural: F64, center: Point, height: F64) -> Setting {
  scale = height / letter_height
  room = characters.filter(character => not is_accent(character)).sum(width_in_words) * scale
  outside = natural + thread_width * height
  width = min(outside, share_of_room * room)
  setting = between_sides(width, center, height * (width / outside))
  Setting { ..setting, width: setting.width - thread_width * setting.height }
}

// Words on a card that was sent by any earlier build.
import unicode
import ../rules/card { Mark }
import ../rules/geometry { Spot }
import ../rules/supplies { Gauge }
import ./alphabet { letter_for }
import ./marks { look_of }

// What the first build embroidered, and how wide each was at a height of 10. This is history, so it
// doesn't follow the alphabet.
const first_letters = "ABCDEFGHIJKLMNOPQRSTUVWXYZ 0123456789.,:!?'’-+&()"

const first_widths = [
  7.6, 6.375, 7.0, 7.0, 5.8, 5.6, 7.6, 6.6, 3.4, 5.0, 6.4, 5.2, 8.8, 6.8, 8.0, 6.2, 8.0, 6.3, 6.2,
  7.0, 6.8, 7.4, 10.8, 6.8, 7.0, 6.5, 3.0, 6.0, 2.8, 6.0, 6.0, 6.8, 6.0, 6.0, 6.0, 6.0, 6.0, 0.0,
  0.8, 0.0, 0.3, 5.4, 0.5, 0.5, 3.8, 5.6, 7.4, 2.2, 2.1,
]

// All that's embroidered today, so a character that's added later is tried too.
const todays_letters: List<Text> = embroidered_below(0x3000)

fn embroidered_below(end: u32) -> List<Text> {
  var found = Set<Text>()
  for code in 0..end {
    character = "{Char.of(code) else continue}"
    if letter_for(character) is none { continue }
    found.add(unicode.nfd(character))
    found.add(character)
  }

  var characters = List<Text>()
  for character in found { characters.push(character) }
  characters
}

// The left and right of a phrase in the first build, which set it in type if it lacked a letter.
data Sent { left: F64, right: F64, was_typed: Bool }

fn first_sent(phrase: Str, x: F64, height: F64) -> Sent {
  characters = phrase.upper_ascii().chars.list()
  known = characters.filter_map(character => first_letters.chars.list().find(character))
  was_typed = known.size < characters.size
  natural = if was_typed {
    characters.sum(character => if character < '\u{2000}' { 8.0 } else { 14.0 })
  } else {
    known.sum(i => first_widths[i] + 3.2) - 3.2
  }

  width = min(natural * height / 10.0, 880.0)
  left = (x - width / 2.0).clamp(40.0, 920.0 - width)
  Sent { left, right: left + width, was_typed }
}

fn expect_as_sent(phrase: Text, x: u8, gauge: Gauge) {
  spot = Spot { x: Int(x) * 960 / 255, y: 360 }
  sent = first_sent(phrase, F64(spot.x), gauge.letter)
  setting = setting_of(phrase, spot.point(), gauge.letter)
  :drawn(figures) =
    look_of(Mark { shape: :words(phrase, spot), thread: :ink, gauge }) else panic("it's typed")
  :line(thread) = figures[1].paint else panic("it's filled")
  if not sent.was_typed {
    expect (setting.center.x - setting.width / 2.0).is_near(sent.left, 0.001)
    expect (setting.center.x + setting.width / 2.0).is_near(sent.right, 0.001)
    expect setting.height == gauge.letter or setting.width == 880.0
    return
  }

  for at in figures[1].lines.flat_map(line => line) {
    expect sent.left - 0.001 <= at.x - thread / 2.0 and at.x + thread / 2.0 <= sent.right + 0.001
  }

  // They're at most a twentieth smaller than they'd have to be with each accent as one character.
  room = first_sent(unicode.nfc(phrase), F64(spot.x), gauge.letter)
  expect setting.height == gauge.letter or setting.width + thread > 0.949 * (room.right - room.left)
}

test "each character keeps to the room that it was first given" {
  for character in todays_letters {
    for phrase in [character, "MW{character}", character.repeat(40)] {
      expect_as_sent(phrase, 128, :medium)
    }
  }
}

test "any Words keep to the room that they were first given" (
  choices: List<u8>,
  x: u8,
  gauge: Gauge,
) {
  letters = choices[..min(choices.size, 39)].map(n => todays_letters[Int(n) % todays_letters.size])
  expect_as_sent("I" + letters.join(""), x, gauge)
}

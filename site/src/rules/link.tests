import bytes { Bytes }
import ../art/sample { sample_card }
import ./card { Mark, Wording, Zip }
import ./geometry { Across, Down, Spot }
import ./supplies { Cloth, Thread }
import ./track { Heading, Track, Turn }

// These are written as a card is, but keep none of its rules.
data LooseSheet { id: u8, cloth: Cloth, marks: List<Mark>, zips: List<Zip> }
data LooseMessage { text: Text, thread: Thread }
data LooseCard { sheets: List<LooseSheet>, message: LooseMessage? = none }
LooseCard is Bytes

// The bytes of a card that has these tracks in the second of its two sheets.
fn forged(tracks: [Track]) -> List<u8> {
  top = LooseSheet { id: 0, cloth: :linen, marks: [], zips: [] }
  zips = tracks.map(track => Zip { track, tape: :ink })
  bytes.encode(LooseCard { sheets: [top, LooseSheet { ..top, id: 1, zips }] })
}

// A forger can make a seal, or leave it off.
fn opens(written: [u8]) -> Bool {
  body = codec.base64_url(written)
  expect card_in(seal_for(body) + body) == card_in(body)
  card_in(body) is not none
}

fn run(x: Across, y: Down, heading: Heading, teeth: Int, turn: Turn = 0) -> Track {
  Track { start: Spot { x, y }, heading, turns: List.filled(teeth - 1, turn) }
}

test "the sample card makes a link that's short enough to send" {
  code = code_of(sample_card())
  expect card_in(code) == sample_card() and code.size < 2000
}

test "a link that's been cut short is never taken for a card" {
  code = code_of(sample_card())
  for size in 0..code.size { expect card_in(code[..size]) is none }
}

test "a link with a letter changed, dropped or doubled is never taken for a card" {
  code = code_of(sample_card()).bytes.list()
  for at, letter in code {
    (before, after) = (code[..at], code[at + 1..])
    for other in "Aa0_.".bytes {
      if other != letter { expect card_in(concat([before, [other], after])) is none }
    }

    expect card_in(concat([before, after])) is none
    expect card_in(concat([before, [letter, letter], after])) is none
  }
}

test "links that have already been sent still open, with a seal or from before there were any" {
  body = "gZfwogTYXRmHw95f4QBgwA_CYAGhAgEXD12D9GFwZ12Igout-LIYyBksAU0DAwMDAwMDAwMDAwMDAMBGL8APwmA"
  card = card_in(each("v2.5cec7c36.", "") + body) else panic("it was refused")
  expect card.tracks() == [[], [run(200, 300, 0, 14, turn: 3)]]
}

test "a link can't smuggle in a bend that's too tight" {
  var written = forged([run(300, 300, 0, 14, turn: 20)])
  turns = written.find_bytes(List.filled(13, u8(20))) else panic("the turns are written as bytes")
  written[turns] = 19
  expect opens(written)
  written[turns] = 21
  expect not opens(written)
}

test "a link can't smuggle in zippers that cross, or whose tapes would touch" {
  level = run(200, 300, 0, 60)
  expect not opens(forged([level, run(400, 100, 180, 60)]))
  expect not opens(forged([level, level]))
  expect not opens(forged([level, run(200, 600, 0, 60), run(200, 354, 0, 60)]))
  expect opens(forged([level, run(200, 600, 0, 60), run(200, 355, 0, 60)]))
}

test "a link can't smuggle in a zipper that comes back on itself" {
  // At five degrees a tooth, the 64th is 61 from the first, and the 65th is just under 55.
  expect opens(forged([run(480, 200, 0, 64, turn: 10)]))
  expect not opens(forged([run(480, 200, 0, each(65, 72, 100), turn: 10)]))
}

test "a link can't smuggle in a zipper that leaves the card by any edge" {
  // Fourteen teeth reach 91 from their start, and may come within 39 of an edge.
  for (margin, is_allowed) in [(40, true), (38, false), (-20, false)] {
    reach = 91 + margin
    leaving = each(
      run(960 - reach, 300, 0, 14),
      run(300, 720 - reach, 180, 14),
      run(reach, 300, 360, 14),
      run(300, reach, 540, 14),
    )

    expect opens(forged([leaving])) == is_allowed
  }
}

test "a message comes through a link just as it was typed" {
  text: Wording = each("  Zoe\u{308},\n\n\tmy <b>love</b> ", "👨‍👩‍👧‍👦".repeat(300))
  var card = Card.blank()
  card.write(text, :teal)
  expect card_in(code_of(card))?.message?.text == text
}

test "a link can't smuggle in a message that's blank or too long" {
  sheet = LooseSheet { id: 0, cloth: :linen, marks: [], zips: [] }
  for (text, is_allowed) in [("é".repeat(300), true), ("é".repeat(301), false), (" \n", false)] {
    card = LooseCard { sheets: [sheet], message: LooseMessage { text, thread: :ink } }
    expect opens(bytes.encode(card)) == is_allowed
  }
}

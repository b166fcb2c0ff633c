import ../art/sample { sample_card }
import ./card { Sheet, Zip }
import ./geometry { Spot }
import ./track { Track }

test "the sample card makes a link that's short enough to send" {
  code = code_of(sample_card())
  expect card_in(code) == sample_card() and code.size < 2000
}

test "a link that's been cut short is never taken for a card" {
  code = code_of(sample_card())
  for size in 0..code.size { expect card_in(code[..size]) is none }
}

test "a link can't smuggle in a bend that's too tight" {
  track = Track { start: Spot { x: 300, y: 300 }, heading: 0, turns: List.filled(13, 20) }
  card = Card { sheets: [Sheet { id: 0, cloth: :linen, zips: [Zip { track, tape: :ink }] }] }
  var forged = bytes.encode(card)
  turns = forged.find_bytes(List.filled(13, u8(20))) else panic("the turns are written as bytes")
  forged[turns] = 19
  expect card_in(codec.base64_url(forged)) is not none
  forged[turns] = 21
  expect card_in(codec.base64_url(forged)) is none
}

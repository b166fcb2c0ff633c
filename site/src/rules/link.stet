// A whole card fits in the part of a link after the #, which browsers don't send to any server.
//
// A code is a seal, such as "v2.89abcdef.", and then the card in base64. The seal has a checksum,
// since a card with one letter changed is often another card. It stops accidents, and not forgers.
import bytes
import codec
import crc
import ./card { Card }

const seal_size = 12

pub fn code_of(card: Card) -> Text {
  // A friend gets exactly the card that was made.
  claim card_in(result) == card
  claim is_sealed(result)

  body = codec.base64_url(bytes.encode(card))
  seal_for(body) + body
}

// If any one letter of a code is changed on the way, a friend doesn't get some other card.
pub proof fn changed_code_is_refused(code: [u8], changed: [u8], at: Int) {
  require is_sealed(code), 0 <= at < code.size, changed.size == code.size
  require changed[at] != code[at], changed == code.with_item_at(at, changed[at])
  claim card_in(changed) is none

  // A dot is left, so it isn't taken for an old link.
  prove changed[2] == '.' or changed[11] == '.'

  // A changed seal no longer fits the body, and a changed body needs another seal.
  if at >= seal_size {
    prove changed[..seal_size] == code[..seal_size]
    crc.crc32_shows_change(0, code[seal_size..], at - seal_size, changed[at])
  }
}

// Returns none if the code has been cut short or changed, or its card breaks a claim or a limit of
// its types, as one does whose zippers cross.
pub fn card_in(code: [u8]) -> Card? {
  bytes.try_decode<Card>(try codec.from_base64_exact(try body_of(code), codec.base64_url_safe))
}

// Links that were sent before there were seals still open. They have no dot, and a seal has two, so
// that changing one letter can't turn a new link into an old one.
fn body_of(code: [u8]) -> [u8]? {
  if not code.has('.') { return code }
  if is_sealed(code) { code[seal_size..] } else { none }
}

fn is_sealed(code: [u8]) -> Bool {
  code.size >= seal_size and code[..seal_size] == seal_for(code[seal_size..]).bytes
}

fn seal_for(body: [u8]) -> Text { "v2.{codec.hex(crc.crc32(0, body).be_bytes())}." }

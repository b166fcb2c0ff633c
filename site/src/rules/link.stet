// A whole card fits in the part of a link after the #, which browsers don't send to any server.
import bytes
import codec
import ./card { Card }

pub fn code_of(card: Card) -> Text {
  // A friend gets exactly the card that was made.
  claim card_in(result) == card

  codec.base64_url(bytes.encode(card))
}

// Returns none if the code has been cut short, or describes a card that breaks the rules.
pub fn card_in(code: Str) -> Card? {
  bytes.try_decode<Card>(try codec.from_base64_exact(code, codec.base64_url_safe))
}

// A card as its maker made it. Where its sliders have been pulled to is in pile.stet.
import bytes { Bytes }
import json { Json }
import unicode
import ./clearance { are_apart, clear_part, lies_clear }
import ./geometry { Spot }
import ./supplies { Cloth, Gauge, Patch, Thread }
import ./track { Track }

// These limits bound the work of drawing a card, whoever made its link. One that's at them all can
// still be very slow.
pub const most_sheets = 6
pub const most_zippers = 8
pub const most_marks = 300
pub const most_spots = 500
pub const most_letters = 40
pub const most_characters = 300

pub type Spots = List<Spot> where 1 <= it.size <= most_spots
pub type Phrase = Text where 1 <= it.size <= 4 * most_letters

pub type Shape = line(Spots) | patch(Patch, Spot) | words(Phrase, Spot)
pub data Mark { shape: Shape, thread: Thread, gauge: Gauge }

pub data Zip { track: Track, tape: Thread }

pub type Sheet {
  pub key id: u8,
  pub cloth: Cloth,
  pub marks: List<Mark> = [],
  pub readonly zips: List<Zip> = [],
} where marks.size <= most_marks and zips.size <= most_zippers
  // No zipper leaves the card, or crosses itself or another. Reading a link tests this.
  claim every zip in @zips { lies_clear(zip.track) }
  claim every later in 0..@zips.size {
    every earlier in 0..later { are_apart(@zips[later].track, @zips[earlier].track) }
  }

pub Sheet is Json, Bytes

// A character is what a reader would call one, such as a flag, or a letter with its accent.
pub type Wording = Text where unicode.grapheme_count(it) <= most_characters

// The text is just as it was typed. Where it goes is worked out from the rest of the card.
pub data Message { text: Wording, thread: Thread } where not unicode.trim(text).is_empty()

// The sheets are in order from the top, and the message is on whichever is last.
pub data Card { sheets: List<Sheet>, message: Message? = none }
  where 1 <= sheets.size <= most_sheets and ids_differ(sheets)

pub Card is Json, Bytes

// One of a sheet's zippers or marks, by its position, or the card's message.
pub type Piece = zip(Int) | mark(Int) | message

pub type Refusal = no_room | too_many_zippers | too_many_marks

fn ids_differ(sheets: [Sheet]) -> Bool {
  sheets.all(sheet => sheets.count(other => other.id == sheet.id) == 1)
}

pub fn Card.blank() -> Card {
  Card { sheets: [Sheet { id: 0, cloth: :quilt }, Sheet { id: 1, cloth: :linen }] }
}

pub fn Sheet.new(id: u8, cloth: Cloth, take marks: List<Mark> = []) -> Sheet {
  Sheet { id, cloth, marks }
}

pub fn Sheet.tracks(self) -> List<Track> { @zips.map(zip => zip.track) }

pub fn Card.tracks(self) -> List<List<Track>> { @sheets.map(Sheet.tracks) }

// The position of the sheet that the message is on.
pub fn Card.bottom(self) -> Int { @sheets.size - 1 }

pub fn Card.bottom_sheet(self) -> read Sheet { @sheets[@bottom()] }

pub fn Card.is_full(self) -> Bool { @sheets.size == most_sheets }

// The part of a track that could be sewn into this sheet.
pub fn Sheet.room_for(self, track: Track) -> Track {
  if @zips.size == most_zippers { fail Refusal.too_many_zippers }
  clear_part(track, @tracks()) else fail Refusal.no_room
}

pub fn Sheet.sew(edit self, zip: Zip) {
  claim if fails { identical(self, old self) }
  claim if succeeds {
    @zips.size == old @zips.size + 1 and (old @zips).is_prefix_of(@zips)
  }

  track = @room_for(zip.track)

  // `clear_part` isn't proved, so its answer is checked.
  if not lies_clear(track) or not @zips.all(other => are_apart(track, other.track)) {
    panic("a track that was cut down has no room")
  }

  @zips.push(Zip { ..zip, track })
}

// A zipper in the bottom sheet would have nothing to show, so a new sheet is put under it.
pub fn Card.sew(edit self, sheet: Int, zip: Zip) {
  claim if fails { identical(self, old self) }

  @sheets[sheet].sew(zip)
  if sheet == @bottom() { @add_sheet() }
}

pub fn Card.draw(edit self, sheet: Int, take mark: Mark) {
  claim fails == (old @sheets[sheet].marks.size == most_marks)
  claim if fails { identical(self, old self) }
  claim if succeeds {
    @sheets[sheet].marks == old @sheets[sheet].marks + [old mark]
  }

  if @sheets[sheet].marks.size == most_marks { fail Refusal.too_many_marks }
  @sheets[sheet].marks.push(mark)
}

// Blank text leaves the card with no message.
pub fn Card.write(edit self, text: Wording, thread: Thread) {
  claim identical(@sheets, old @sheets)
  claim (@message is none) == unicode.trim(text).is_empty()
  claim if @message is some(message) { message.text == text and message.thread == thread }

  @message = if unicode.trim(text).is_empty() { none } else { Message { text, thread } }
}

pub fn Card.unpick(edit self, sheet: Int, piece: Piece) {
  match piece {
    :zip(index) => _ = @sheets[sheet].zips.remove(index)
    :mark(index) => _ = @sheets[sheet].marks.remove(index)
    :message => @message = none
  }
}

// Puts a sheet at the bottom, if there's room, in a cloth that the card doesn't have yet.
pub fn Card.add_sheet(edit self) {
  if @is_full() { return }
  var id: u8 = 0
  while @sheets.any(sheet => sheet.id == id) { id += 1 }
  cloth = Cloth.all.first_where(cloth => @sheets.all(sheet => sheet.cloth != cloth))
    else panic("there are more cloths than a card has sheets")
  @sheets.push(Sheet { id, cloth })
}

// A card always keeps one sheet.
pub fn Card.remove_sheet(edit self, id: u8) {
  if @sheets.size > 1 { @sheets.retain(sheet => sheet.id != id) }
}

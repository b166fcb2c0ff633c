import ../support/strokes { scribble, straight }
import ./easing { eased }

fn across(y: F64) -> Zip { Zip { track: straight(100.0, y, 800.0, y), tape: :gold } }

test "a zipper in the bottom sheet gets a new sheet under it, and one higher up doesn't" {
  var card = Card.blank()
  card.sew(0, across(300.0))
  expect card.sheets.size == 2
  card.sew(1, across(300.0))
  expect card.sheets.map(sheet => (sheet.cloth, sheet.zips.size))
    == [(:quilt, 1), (:linen, 1), (:denim, 0)]
}

test "the last sheet that a card can have still takes a zipper" {
  var card = Card.blank()
  for sheet in 0..6 { card.sew(sheet, across(300.0)) }
  expect card.sheets.map(sheet => sheet.zips.size) == [1, 1, 1, 1, 1, 1]
}

test "a zipper is refused on top of another, and as a sheet's ninth" {
  var card = Card.blank()
  card.sew(0, across(60.0))
  expect card.sew(0, across(70.0)) fails Refusal.no_room
  for row in 1..8 { card.sew(0, across(60.0 + 70.0 * F64(row))) }
  expect card.sew(0, across(650.0)) fails Refusal.too_many_zippers
}

test "a sheet takes 300 marks" {
  var card = Card.blank()
  heart = Mark { shape: :patch(:heart, Spot { x: 5, y: 5 }), thread: :rose, gauge: :small }
  for _ in 0..300 { card.draw(1, heart) }
  expect card.draw(1, heart) fails Refusal.too_many_marks
}

test "sheets can come and go in any order, and one always stays" (steps: List<u8?>) {
  var card = Card.blank(), count = 2
  for step in steps {
    if step is some(position) {
      card.remove_sheet(card.sheets[Int(position) % count].id)
      count = max(count - 1, 1)
    } else {
      card.add_sheet()
      count = min(count + 1, 6)
    }

    expect card.sheets.size == count
  }
}

// `sew` would panic if fitting a track left it closer to another than a sheet allows.
test "whatever is drawn, it's sewn or refused, even on a crowded sheet" (
  scribbles: List<List<(u8, u8)>>,
) {
  var card = Card.blank()
  for corners in scribbles[..min(scribbles.size, 10)] {
    zip = Zip { track: eased(scribble(corners)) else continue, tape: :gold }
    count = card.sheets[0].zips.size
    card.sew(0, zip) catch _ { continue }
    expect card.sheets[0].zips.size == count + 1
  }
}

test "a zipper that's cut short at any slant is still sewn, though its start is rounded" {
  var slants = 0
  for step in 0..60 {
    var card = Card.blank()
    card.sew(0, across(200.0))
    card.sew(0, Zip { track: straight(300.0, 110.0, 130.0 + 11.0 * F64(step), 660.0), tape: :gold })
    if card.sheets[0].zips[1].track.start.y == 256 { slants += 1 }
  }

  // Some start with no room to spare.
  expect slants > 0
}

import ./strokes { straight }

fn across(y: F64) -> Zip { Zip { track: straight(100.0, y, 800.0, y), tape: :gold } }

test "a zipper in the bottom sheet gets a new sheet under it, and one higher up doesn't" {
  var card = Card.blank()
  card.sew(0, across(300.0))
  expect card.sheets.size == 2
  card.sew(1, across(300.0))
  expect card.sheets.map(sheet => (sheet.cloth, sheet.zips.size))
    == [(:quilt, 1), (:linen, 1), (:denim, 0)]
}

test "the last sheet that a card can have still takes a zipper" {
  var card = Card.blank()
  for sheet in 0..6 { card.sew(sheet, across(300.0)) }
  expect card.sheets.map(sheet => sheet.zips.size) == [1, 1, 1, 1, 1, 1]
}

test "a zipper is refused on top of another, and as a sheet's ninth" {
  var card = Card.blank()
  card.sew(0, across(60.0))
  expect card.sew(0, across(70.0)) fails Refusal.no_room
  for row in 1..8 { card.sew(0, across(60.0 + 70.0 * F64(row))) }
  expect card.sew(0, across(650.0)) fails Refusal.too_many_zippers
}

test "a sheet takes 300 marks" {
  var card = Card.blank()
  heart = Mark { shape: :patch(:heart, Spot { x: 5, y: 5 }), thread: :rose, gauge: :small }
  for _ in 0..300 { card.draw(1, heart) }
  expect card.draw(1, heart) fails Refusal.too_many_marks
}

test "sheets can come and go in any order, and one always stays" (steps: List<u8?>) {
  var card = Card.blank(), count = 2
  for step in steps {
    if step is some(position) {
      card.remove_sheet(card.sheets[Int(position) % count].id)
      count = max(count - 1, 1)
    } else {
      card.add_sheet()
      count = min(count + 1, 6)
    }

    expect card.sheets.size == count
  }
}

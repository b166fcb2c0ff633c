import ../support/strokes { sewn, straight, through }
import ./geometry { distance, distance_to_line, encloses }
import ./outlook { Outlook }
import ./track { Track }

fn room_under(sheets: [List<Track>], obstacles: [List<Point>] = []) -> Room {
  Room(Outlook(sheets).opened, obstacles)
}

test "a lone sheet has room everywhere but its border" {
  room = room_under([[]])
  expect room.spans(13, 334) == [Span { left: 24, right: 936 }]
  expect room.spans(11, 5).is_empty() and room.spans(each(344, 358), 5).is_empty()
}

test "there's no room under a sheet that has no zipper" {
  room = room_under([[], []])
  expect room.rows.all(spans => spans.is_empty()) and room.window.1 == 180
}

test "an obstacle parts the room, even for a line that only touches it" {
  square = through([(400.0, 300.0), (500.0, 300.0), (500.0, 400.0), (400.0, 400.0), (400.0, 300.0)])
  expect room_under([[]], obstacles: [square]).spans(each(140, 170, 199), 12)
    == [Span { left: 24, right: 392 }, Span { left: 508, right: 936 }]
}

test "the window is in the opening, even one that's too small for a letter" {
  (span, row) = room_under([[straight(700.0, 100.0, 780.0, 100.0)], []]).window
  expect 700 <= span.left < span.right <= 791 and 49 <= row <= 51
}

test "whatever is sewn, all of the room shows, and is clear of teeth, sliders and its own tapes" (
  above: List<List<(u8, u8)>>,
  own: List<(u8, u8)>,
) {
  set_time_limit(2m)
  opened = Outlook([sewn(above), sewn([own])]).opened
  (room, cover) = (Room(opened, []), opened.cover_of(1))
  zippers = opened.layers.flat_map(layer => layer.zippers)
  teeth = zippers.flat_map(Zipper.teeth)
  holes = opened.layers[1].zippers.map(Zipper.opening)
  tapes = opened.layers[1].zippers.flat_map(zipper => Side.all.map(side => zipper.tape(side)))
  for top in 0..row_count by 5 {
    for span in room.spans(top, 4) {
      (left, right, y) = (F64(span.left), F64(span.right), 2.0 * F64(top))
      for at in divided(through([(left, y), (right, y + 8.0)]), 4)
          + through([(left, y + 8.0), (right, y)]) {
        expect cover.shows(at) and not holes.any(hole => encloses(hole, at))
        expect teeth.all(tooth => distance(at, tooth.at) > 8.0)
        expect zippers.all(zipper => distance(at, zipper.slider().at) > 28.0)
        expect zippers.all(zipper => distance(at, zipper.slider().at + zipper.hang() * 44.0) > 17.0)
        expect tapes.all(tape => distance_to_line(at, tape) > 24.0)
      }
    }
  }
}

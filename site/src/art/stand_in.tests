import ../rules/card { Shape, Sheet }

// The ends of the stand-in of a card that has these on its bottom sheet, and words on its top one.
fn ends_of(shapes: [Shape]) -> List<(F64, F64)> {
  marks = shapes.map(shape => Mark { shape, thread: :ink, gauge: :medium })
  cover = Mark { shape: :words("FOR YOU", Spot { x: 480, y: 50 }), thread: :ink, gauge: :small }
  points =
    stand_in_of(Card { sheets: [Sheet(0, :denim, marks: [cover]), Sheet(1, :linen, marks: marks)] })
  [points.first(), points.last()].filter_map(end => end.map(at => (at.x.round(), at.y.round())))
}

test "the stand-in is the bottom sheet's words, or else its drawings" {
  heart = Shape.patch(:heart, Spot { x: 100, y: 200 })
  yarn = Shape.line([Spot { x: 300, y: 300 }, Spot { x: 400, y: 500 }])

  // "HI" is 58 wide.
  expect ends_of([heart, :words("HI", Spot { x: 480, y: 360 }), yarn])
    == [(451.0, 360.0), (509.0, 360.0)]
  expect ends_of([heart, yarn]) == [(100.0, 200.0), (400.0, 500.0)]
  expect ends_of([]).is_empty()
}

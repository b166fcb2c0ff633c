import ../support/strokes { scribble, through, wave }
import ./geometry { distance_to_line, point, resampled }

test "a stroke keeps its corners, and loses the points between them" {
  stroke = resampled(through([(100.0, 100.0), (400.0, 100.0), (400.0, 400.0)]), 5.0)
  expect thinned(stroke).map(spot => (spot.x, spot.y)) == [(100, 100), (400, 100), (400, 400)]
}

test "a curve stays within a pen's width of where it was drawn" {
  stroke = wave(80.0, 200.0)
  line = thinned(stroke).map(Spot.point)
  expect line.size < stroke.size / 2 and stroke.all(at => distance_to_line(at, line) < 1.6)
}

test "an endless scribble still gets to its end" {
  stroke = List.filled_by(1801, i => point(F64(i) / 2.0, 300.0 + 20.0 * F64(i % 2)))
  expect thinned(stroke).last() == Spot { x: 900, y: 300 }
}

// However far apart its points are, as they are when a hand moves fast.
test "whatever is drawn, yarn lies on all of the stroke that's on the card, and nowhere else on it" (
  corners: List<(u8, u8)>,
) {
  stroke = scribble(corners).map(at => at * 1.5 - point(240.0, 180.0))
  if stroke.is_empty() { return }
  line = thinned(stroke).map(Spot.point)
  for (one, other) in [(stroke, line), (line, stroke)] {
    for at in resampled(one, 10.0) {
      if 5.0 < at.x < 955.0 and 5.0 < at.y < 715.0 { expect distance_to_line(at, other) < 2.5 }
    }
  }
}

import ./geometry { distance_to_line, point, resampled }
import ./strokes { through, wave }

test "a stroke keeps its corners, and loses the points between them" {
  stroke = resampled(through([(100.0, 100.0), (400.0, 100.0), (400.0, 400.0)]), 5.0)
  expect thinned(stroke).map(spot => (spot.x, spot.y)) == [(100, 100), (400, 100), (400, 400)]
}

test "a curve stays within a pen's width of where it was drawn" {
  stroke = wave(80.0, 200.0)
  line = thinned(stroke).map(Spot.point)
  expect line.size < stroke.size / 2 and stroke.all(at => distance_to_line(at, line) < 1.6)
}

test "an endless scribble still gets to its end" {
  stroke = List.filled_by(1801, i => point(F64(i) / 2.0, 300.0 + 20.0 * F64(i % 2)))
  expect thinned(stroke).last() == Spot { x: 900, y: 300 }
}

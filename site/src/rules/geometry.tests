test "a line is resampled at equal steps, round its corners" {
  corner = [point(0.0, 0.0), point(10.0, 0.0), point(10.0, 10.0)]
  expect resampled(corner, 6.0).map(Spot.nearest).map(spot => (spot.x, spot.y))
    == [(0, 0), (5, 0), (10, 0), (10, 5), (10, 10)]
}

test "a line with no length is resampled without dividing by it" {
  dot = point(3.0, 4.0)
  expect resampled([], 5.0).is_empty()
  expect resampled([dot, dot, dot], 5.0) == [dot, dot]
}

test "the distance to a line is to its side or to its end, whichever is nearer" {
  line = [point(0.0, 0.0), point(10.0, 0.0)]
  expect distance_to_line(point(5.0, 2.0), line) == 2.0
  expect distance_to_line(point(13.0, 4.0), line) == 5.0
}

expect Spot.nearest(point(-8.0, 900.0)) == Spot { x: 0, y: 720 }

test "the notch in an outline is outside it" {
  notched = [
    point(0.0, 0.0), point(5.0, 8.0), point(10.0, 0.0), point(10.0, 10.0), point(0.0, 10.0),
  ]
  expect encloses(notched, point(1.0, 5.0)) and encloses(notched, point(9.0, 5.0))
  expect not encloses(notched, point(5.0, 5.0)) and not encloses(notched, point(-1.0, 5.0))
}

// All that's proved about covered sliders rests on `encloses`. The corners are on a coarse grid, so
// that the point is often level with one, which is where counting crossings tends to go wrong.
test "a point is inside an outline just if that winds round it an odd number of times" (
  first: (u8, u8),
  others: List<(u8, u8)>,
) {
  outline = ([first] + others[..min(others.size, 9)]).map(((x, y)) => point(F64(x % 6), F64(y % 6)))
  closed = outline + [outline[0]]
  for spot in 0..121 {
    at = point(F64(spot % 11), F64(spot / 11)) / 2.0
    if distance_to_line(at, closed) < 0.01 { continue }
    var turned = 0.0
    for i in 1..closed.size {
      (from, to) = (closed[i - 1] - at, closed[i] - at)
      turned += from.cross(to).atan2(from.dot(to))
    }

    windings = (turned.to_degrees() / 360.0).round().to_int_clamped()
    expect encloses(outline, at) == (windings % 2 != 0)
  }
}

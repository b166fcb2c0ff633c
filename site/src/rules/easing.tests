import ../support/strokes { arc, scribble, through, wave }
import ./geometry { distance_to_line, point }

fn spine_of(stroke: [Point]) -> List<Point> { (eased(stroke) else panic("it's a tap")).spine() }

fn furthest_from(stroke: [Point], spine: [Point]) -> F64 {
  spine.map(at => distance_to_line(at, stroke)).max() else 0.0
}

test "a straight stroke gets a tooth every seven units" {
  spine = spine_of(through([(100.0, 200.0), (380.0, 200.0)]))
  expect spine == List.filled_by(41, i => point(100.0 + 7.0 * F64(i), 200.0))
}

test "a gentle curve is followed closely, from end to end" {
  stroke = each(wave(60.0, 400.0), arc(200.0, 0.75), arc(90.0, 0.5))
  spine = spine_of(stroke)
  expect furthest_from(stroke, spine) < 4.0
  expect distance(spine[0], stroke[0]) < 1.0
  expect distance(spine[spine.size - 1], stroke[stroke.size - 1]) < pitch
}

test "a square corner is rounded, and its two arms stay where they were drawn" {
  stroke = through([(100.0, 100.0), (500.0, 100.0), (500.0, 500.0)])
  spine = spine_of(stroke)
  corner = point(500.0, 100.0)

  // A circle with a radius of 40 passes 16.6 from the corner.
  expect 16.0 < distance_to_line(corner, spine) < 32.0
  expect furthest_from(stroke, spine.filter(at => distance(at, corner) > 110.0)) < 1.5
}

test "a zigzag keeps its shape, and gets to its end" {
  stroke = through([(100.0, 500.0), (250.0, 200.0), (400.0, 500.0), (550.0, 200.0)])
  spine = spine_of(stroke)

  // The tightest arc that fits these corners is 22 from their arms, and smoothing cuts a bit more.
  expect 22.0 < furthest_from(stroke, spine) < 35.0
  expect distance(spine[spine.size - 1], point(550.0, 200.0)) < pitch
}

test "a tap is no zipper, but the shortest stroke is a whole one" {
  expect eased([]) is none
  expect eased(through([(300.0, 300.0), (304.0, 303.0)])) is none
  expect spine_of(through([(300.0, 300.0), (315.0, 300.0)])).size == fewest_teeth
}

test "a stroke that's too long stops at the most teeth" {
  expect spine_of(arc(280.0, 5.0)).size == most_teeth
}

// This measures the points that are drawn, and doesn't look at the turns that they came from.
test "whatever is drawn, the teeth are evenly spaced and no bend has a radius under 40" (
  corners: List<(u8, u8)>,
) {
  spine = (eased(scribble(corners)) else return).spine()
  for i in 1..spine.size - 1 {
    (a, b, c) = (spine[i - 1], spine[i], spine[i + 1])
    expect distance(a, b).is_near(7.0, 1e-6)
    curvature = 2.0 * (b - a).cross(c - b) / (distance(a, b) * distance(b, c) * distance(a, c))
    expect curvature.abs() <= 1.0 / 40.0
  }
}

test "a stroke that leaves the card gives the same zipper, however fast it's drawn" (x: u8, y: u8) {
  fast = through([(480.0, 360.0), (1000.0 + F64(x), 4.0 * F64(y) - 300.0)])
  (spine, slow) = (spine_of(fast), spine_of(resampled(fast, 3.0)))
  expect furthest_from(fast, spine[..35]) < 1.0

  // The last tooth can fall either way, and so can the rounding of the bend at the edge.
  expect (spine.size - slow.size).abs() <= 1
  for i in 0..min(spine.size, slow.size) { expect distance(spine[i], slow[i]) < pitch + 1.0 }
}

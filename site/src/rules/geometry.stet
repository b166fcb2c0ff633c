// Points and lines on the card. The y axis points down, as it does in SVG.
import vectors { Vec2, vec2 }

pub const card_width = 960.0
pub const card_height = 720.0

pub type Point = Vec2<F64>

pub type Across = Int where 0 <= it <= 960
pub type Down = Int where 0 <= it <= 720

// A place on the card in whole units, which is how places are saved.
pub data Spot { x: Across, y: Down }

pub fn Spot.nearest(to: Point) -> Spot {
  Spot { x: to.x.round().to_int_clamped(0, 960), y: to.y.round().to_int_clamped(0, 720) }
}

pub fn Spot.point(self) -> Point { point(F64(@x), F64(@y)) }

pub fn point(x: F64, y: F64) -> Point { vec2(x, y) }

pub fn distance(a: Point, b: Point) -> F64 { (a - b).length() }

// The vector of length 1 at this angle, in radians clockwise from the right.
pub fn toward(angle: F64) -> Point { point(angle.cos(), angle.sin()) }

pub fn angle_of(vector: Point) -> F64 { vector.y.atan2(vector.x) }

// The nearest point that is at least `margin` inside the card's edges.
pub fn kept_inside(at: Point, margin: F64) -> Point {
  point(at.x.clamp(margin, card_width - margin), at.y.clamp(margin, card_height - margin))
}

// A line that runs along the margin wherever it would go past it, and is otherwise where it was.
pub fn pressed_inside(line: [Point], margin: F64) -> List<Point> {
  var points: List<Point> = copy line[..min(line.size, 1)]
  for i in 1..line.size {
    // Moving just one end of a long step would turn all of it.
    step = line[i - 1..=i]
    is_inside = step.all(at => kept_inside(at, margin) == at)
    if is_inside { points.push(line[i]) } else { points.extend(resampled(step, 1.0)[1..]) }
  }

  points.map(at => kept_inside(at, margin))
}

pub fn length_of(line: [Point]) -> F64 {
  var length = 0.0
  for i in 1..line.size { length += distance(line[i - 1], line[i]) }
  length
}

// Points at equal steps along a line, from its first point to its last. No step is over `spacing`.
pub fn resampled(line: [Point], spacing: F64) -> List<Point> {
  divided(line, (length_of(line) / spacing).ceil().to_int_clamped(1, 10_000))
}

// The ends of a line, and the points that divide it into this many equal steps.
pub fn divided(line: [Point], steps: Int) -> List<Point> {
  require steps > 0
  claim result.size == if line.is_empty() { 0 } else { steps + 1 }

  first = line.first() else return []
  step = length_of(line) / F64(steps)
  var points: List<Point> = [first], walked = 0.0
  for i in 1..line.size {
    span = distance(line[i - 1], line[i])
    while points.size < steps and F64(points.size) * step < walked + span {
      points.push(line[i - 1].mix(line[i], (F64(points.size) * step - walked) / span))
    }

    walked += span
  }

  while points.size <= steps { points.push(line[line.size - 1]) }
  points
}

pub fn distance_to_segment(at: Point, from: Point, to: Point) -> F64 {
  along = to - from
  if along.length_squared() == 0.0 { return distance(at, from) }
  distance(at, from.mix(to, ((at - from).dot(along) / along.length_squared()).clamp(0.0, 1.0)))
}

pub fn distance_to_line(at: Point, line: [Point]) -> F64 {
  var nearest = F64.infinity()
  for i, to in line {
    nearest = min(nearest, distance_to_segment(at, line[max(i - 1, 0)], to))
  }

  nearest
}

// Whether a point is inside a closed outline, by the even-odd rule that the sheets are clipped
// with.
pub fn encloses(outline: [Point], at: Point) -> Bool {
  claim if outline.is_empty() { not result }

  var is_inside = false
  for i, to in outline {
    from = outline[if i == 0 { outline.size - 1 } else { i - 1 }]
    if (from.y > at.y) == (to.y > at.y) { continue }
    if at.x < from.x + (to.x - from.x) * (at.y - from.y) / (to.y - from.y) {
      is_inside = not is_inside
    }
  }

  is_inside
}

// The pattern on each cloth.
import random
import ../rules/geometry { Point, card_height, card_width, point }
import ../rules/supplies { Cloth }
import ./figure { Figure, filled, ring, stitches, stroked, supple }

const spacing = 13.0

type Direction = level | upright | rising | falling

pub fn print_of(cloth: Cloth) -> List<Figure> {
  match cloth {
    :denim => [
      stroked(lines(:rising, 22.0), "#b9d2ee", 3.0, opacity: 0.12),
      stroked(lines(:level, 60.0), "#0e1f38", 1.5, opacity: 0.16),
    ]
    :gingham => plaid("#dc4a4f", 68.0, 34.0, 0.36)
    :midnight => night_sky()
    :linen => [stroked(lines(:level, 30.0) + lines(:upright, 30.0), "#a3834e", 1.5, opacity: 0.12)]
    :polka => [filled(staggered(76.0).map(at => ring(at, 16, _ => 13.0)), "#fff6e3", opacity: 0.85)]
    :quilt => quilting()
    :candy => [filled(bands(:falling, 84.0, 36.0), "#ee8aa3", opacity: 0.55)]
    :tartan => plaid("#151a33", 160.0, 72.0, 0.42)
      + [stroked(lines(:level, 80.0) + lines(:upright, 80.0), "#f7c545", 2.0, opacity: 0.45)]
  }
}

fn plaid(color: Literal, period: F64, width: F64, opacity: F64) -> List<Figure> {
  [
    filled(bands(:level, period, width), color, opacity: opacity),
    filled(bands(:upright, period, width), color, opacity: opacity),
  ]
}

fn quilting() -> List<Figure> {
  seams = lines(:rising, 120.0) + lines(:falling, 120.0)
  [
    stroked(seams, "#0c2b20", 12.0, opacity: 0.14),
    stroked(seams.flat_map(seam => stitches(seam, 8.0)), "#d9f0dc", 1.8, opacity: 0.7),
  ]
}

fn night_sky() -> List<Figure> {
  var dice = random.new(7), stars = List<List<Point>>(), specks = List<List<Point>>()
  for place in staggered(56.0) {
    at = place + point(dice.float() - 0.5, dice.float() - 0.5) * 44.0
    size = dice.float()
    if size > 0.72 {
      stars.push(ring(at, 8, i => size * if i % 2 == 0 { 9.0 } else { 2.6 }))
    } else {
      specks.push(ring(at, 5, _ => 1.2 + 1.6 * size))
    }
  }

  [filled(stars, "#ffe9a8", opacity: 0.85), filled(specks, "#c9c4ff", opacity: 0.7)]
}

// A grid over the card, with every other row moved along by half.
fn staggered(period: F64) -> List<Point> {
  var places = List<Point>()
  for row, y in steps(card_height + period, period * 0.75) {
    for x in steps(card_width + period, period) {
      places.push(point(x - F64(row % 2) * period / 2.0, y))
    }
  }

  places
}

fn lines(direction: Direction, period: F64) -> List<List<Point>> {
  steps(extent(direction), period).map(offset => line_at(direction, offset))
}

fn bands(direction: Direction, period: F64, width: F64) -> List<List<Point>> {
  steps(extent(direction), period).map(offset => {
    line_at(direction, offset) + line_at(direction, offset + width).reversed()
  })
}

fn steps(limit: F64, period: F64) -> List<F64> {
  List.filled_by((limit / period).ceil().to_int_clamped(0, 999), i => F64(i) * period)
}

table extent(direction: Direction) -> F64 {
  :level              => card_height
  :upright            => card_width
  :rising or :falling => card_width + card_height
}

// A line from one edge of the card to another.
fn line_at(direction: Direction, offset: F64) -> List<Point> {
  (across, down) = (min(offset, card_width), min(offset, card_height))
  match direction {
    :level => supple([point(0.0, offset), point(card_width, offset)], spacing)
    :upright => supple([point(offset, 0.0), point(offset, card_height)], spacing)
    :rising => supple([point(offset - down, down), point(across, offset - across)], spacing)
    :falling => line_at(:rising, offset).map(at => point(card_width - at.x, at.y))
  }
}

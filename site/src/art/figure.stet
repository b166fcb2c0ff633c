// All artwork is made of figures, which are lines of points. The points are close together, so that
// even a straight line can bend with the cloth.
import math { tau }
import ../rules/geometry { Point, resampled, toward }

pub type Paint = fill | line(width: F64)

pub data Figure { lines: List<List<Point>>, color: Literal, paint: Paint, opacity: F64 = 1.0 }

pub fn filled(take lines: List<List<Point>>, color: Literal, opacity: F64 = 1.0) -> Figure {
  Figure { lines, color, paint: :fill, opacity }
}

pub fn stroked(
  take lines: List<List<Point>>,
  color: Literal,
  width: F64,
  opacity: F64 = 1.0,
) -> Figure {
  Figure { lines, color, paint: :line(width), opacity }
}

// Adds points along a line until it can bend, and keeps its corners.
pub fn supple(line: [Point], spacing: F64) -> List<Point> {
  var points: List<Point> = copy line[..min(line.size, 1)]
  for i in 1..line.size { points.extend(resampled(line[i - 1..=i], spacing)[1..]) }
  points
}

// A running stitch. SVG's own dashes would crawl along the line as it stretched.
pub fn stitches(line: [Point], length: F64) -> List<List<Point>> {
  points = resampled(line, length)
  List.filled_by(points.size / 2, i => [points[2 * i], points[2 * i + 1]])
}

// A closed outline of this many sides round a center, whose radius can differ for each corner.
pub fn ring(center: Point, sides: Int, radius: fn(Int) -> F64) -> List<Point> {
  List.filled_by(sides + 1, i => {
    center + toward((F64(i) / F64(sides) - 0.25) * tau) * radius(i % sides)
  })
}

// A figure that was drawn round the origin, at its place and size on the card.
pub fn Figure.placed(self, center: Point, scale: F64) -> Figure {
  Figure {
    ..self,
    lines: @lines.map(line => supple(line.map(at => center + at * scale), 7.0)),
    paint: if @paint is :line(width) { :line(width * scale) } else { :fill },
  }
}

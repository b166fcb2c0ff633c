// What a message has to keep off, on its own sheet.
import ../rules/card { Mark }
import ../rules/geometry { Point, point }
import ../rules/pile { Pile }
import ../rules/room { Room }
import ../rules/warp { Warp, pinned }
import ./figure { supple }
import ./marks { look_of }

// If the bottom sheet has zippers, its marks are in the way both where they lie and where those
// carry them.
pub fn room_among(marks: [Mark], opened: Pile) -> Room {
  zippers = opened.layers[opened.layers.size - 1].zippers
  var obstacles = marks.flat_map(mark => outlines_of(mark, at => at))
  if not zippers.is_empty() {
    (seams, warp) = (zippers.map(zipper => zipper.seam), Warp(zippers))
    obstacles += marks.flat_map(mark => outlines_of(mark, at => warp.moved(pinned(at, seams))))
  }

  Room(opened, obstacles)
}

fn outlines_of(mark: Mark, carried: fn(Point) -> Point) -> List<List<Point>> {
  if mark.shape is :line(_) { return [] }
  match look_of(mark) {
    :typed(_, setting) => {
      (center, half) = (carried(setting.center), point(setting.width / 2.0, 0.8 * setting.height))
      [box_round([center - half, center + half], 0.0)]
    }
    :drawn(figures) => {
      var outlines = figures.flat_map(figure => figure.lines)

      // The gaps between letters count as part of a phrase.
      if mark.shape is :words(_, _) and not outlines.is_empty() {
        outlines = [box_round(outlines.flat_map(line => line), 0.1 * mark.gauge.letter)]
      }

      outlines.map(outline => outline.map(at => carried(at)))
    }
  }
}

fn box_round(points: [Point], margin: F64) -> List<Point> {
  var first = points[0], last = points[0]
  for at in points {
    first = point(min(first.x, at.x - margin), min(first.y, at.y - margin))
    last = point(max(last.x, at.x + margin), max(last.y, at.y + margin))
  }

  supple([first, point(last.x, first.y), last, point(first.x, last.y), first], 7.0)
}

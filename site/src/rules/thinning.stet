// Keeps only the points of a pen's stroke that give it its shape, so that links stay short.
import ./card { Spots, most_spots }
import ./geometry { Point, Spot, distance_to_segment, pressed_inside }

// A stroke that's too intricate to keep exactly is kept more loosely, and never cut off.
pub fn thinned(stroke: [Point]) -> Spots {
  require not stroke.is_empty()

  on_card = pressed_inside(stroke, 0.0)
  var tolerance = 0.8
  loop {
    kept = corners(on_card, tolerance)
    if kept.size <= most_spots { return kept.map(Spot.nearest) }
    tolerance *= 2.0
  }
}

// This is the Douglas-Peucker method: a stretch is split at its furthest point, until all are flat.
fn corners(stroke: [Point], tolerance: F64) -> List<Point> {
  var kept: List<Point> = [stroke[0]], from = 0, ends: List<Int> = [stroke.size - 1]
  while ends.last() is some(to) {
    var furthest = to, furthest_gap = tolerance
    for i in from + 1..to {
      gap = distance_to_segment(stroke[i], stroke[from], stroke[to])
      if gap > furthest_gap { (furthest, furthest_gap) = (i, gap) }
    }

    if furthest == to {
      kept.push(stroke[to])
      from = to
      _ = ends.pop()
    } else {
      ends.push(furthest)
    }
  }

  kept
}

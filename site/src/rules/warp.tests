import ../support/strokes { sewn, straight }
import ./geometry { Spot, distance, point }
import ./seam { seams_of }
import ./track { Track, Turn, Turns }

fn pulled(seams: [Seam], fraction: F64) -> List<Zipper> {
  var zippers = seams.map(seam => Zipper(seam))
  for edit zipper in zippers {
    zipper.slide_to((F64(zipper.last()) * fraction).round().to_int_clamped())
    zipper.settle()
  }

  zippers
}

// Where these points go when each zipper is pulled this much of the way.
fn warped(points: [Point], tracks: [Track], fraction: F64) -> List<Point> {
  seams = seams_of(tracks)
  warp = Warp(pulled(seams, fraction))
  points.map(at => warp.moved(pinned(at, seams)))
}

fn level() -> List<Track> { [straight(130.0, 360.0, 830.0, 360.0)] }

test "artwork moves away from the opening, and more the nearer it is" {
  points = [350.0, 200.0, 20.0, 370.0, 520.0, 700.0].map(y => point(480.0, y))
  moved = warped(points, level(), 1.0)
  drops = List.filled_by(6, i => moved[i].y - points[i].y)
  expect drops[0] < -100.0 and drops[0] < drops[1] < drops[2] < 0.0 and drops[2] > -10.0
  expect drops[3] > 170.0 and drops[3] > drops[4] > drops[5] > 0.0 and drops[5] < 10.0
}

test "artwork stays still ahead of the slider, and everywhere while the zipper is shut" {
  ahead = [point(600.0, 350.0), point(900.0, 360.0), point(60.0, 360.0)]
  expect warped(ahead, level(), 0.5) == ahead
  expect warped([point(300.0, 350.0)], level(), 0.0) == [point(300.0, 350.0)]
}

// Points along a rib, from its root to its tip.
fn along_rib(station: Station, side: Side) -> List<Point> {
  List.filled_by(19, i => {
    station.at + station.across * (side.sign * station.reach(side) * F64(i + 1) / 20.0)
  })
}

test "whatever is sewn, the cloth along every rib stays in order and in one piece, with its own lip" (
  scribbles: List<List<(u8, u8)>>,
) {
  set_time_limit(2m)
  seams = seams_of(sewn(scribbles))
  warp = Warp(pulled(seams, 1.0))
  for seam in seams {
    for station in seam {
      for side in Side.all {
        outward = station.across * side.sign
        rib = along_rib(station, side)
        moved = rib.map(at => warp.moved(pinned(at, seams)))
        for i in 1..rib.size {
          expect (moved[i] - moved[i - 1]).dot(outward) > 0.0
          expect distance(moved[i], station.at) <= station.reach(side) + 0.01
        }

        // Near its tip, a rib has the cloth of other ribs on each side.
        for at in rib[rib.size - 3..] {
          hair = outward.perpendicular() * 0.001
          (before, after) =
            (warp.moved(pinned(at - hair, seams)), warp.moved(pinned(at + hair, seams)))
          expect distance(before, after) < 0.1
        }
      }
    }
  }
}

fn folds_over(station: Station, side: Side, tracks: [Track]) -> Bool {
  moved = warped(along_rib(station, side), tracks, 1.0)
  any i in 1..moved.size {
    (moved[i] - moved[i - 1]).dot(station.across * side.sign) <= 0.0
  }
}

fn bends(runs: [(Turn, Int)]) -> Turns {
  runs.flat_map(((turn, count)) => List.filled(count, turn))
}

test "artwork doesn't fold over inside a tight bend" {
  ending: List<Turn> = [-2, -13, -9, -5, -4, -2, -1, 0, -1, 0, -1]
  turns = bends([(-20, 25), (-4, 1), (0, 1), (20, 8)]) + ending
  tracks = [Track { start: Spot { x: 811, y: 344 }, heading: 615, turns }]
  expect not folds_over(seams_of(tracks)[0][23], :left, tracks)
}

test "artwork doesn't fold over between a zipper and its own end" {
  hook: List<Turn> = [-1, -5, -7, -11, -16]
  turns = hook + bends([(-20, 22), (20, 12), (-20, 6)])
  tracks = [Track { start: Spot { x: 701, y: 203 }, heading: 658, turns }]
  expect not folds_over(seams_of(tracks)[0][28], :left, tracks)
}

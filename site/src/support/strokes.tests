// Strokes for the tests to draw.
import math { tau }
import ../rules/clearance { clear_part }
import ../rules/easing { eased }
import ../rules/geometry { Point, point, toward }
import ../rules/track { Track }

pub fn through(corners: [(F64, F64)]) -> List<Point> { corners.map(((x, y)) => point(x, y)) }

// A wave that runs across the middle of the card.
pub fn wave(height: F64, wavelength: F64) -> List<Point> {
  List.filled_by(141, i => {
    across = F64(i) * 5.0
    point(130.0 + across, 360.0 + height * (across / wavelength * tau).sin())
  })
}

// Part of a circle round the middle of the card, clockwise from its right.
pub fn arc(radius: F64, circles: F64) -> List<Point> {
  List.filled_by(201, i => point(480.0, 360.0) + toward(F64(i) / 200.0 * circles * tau) * radius)
}

// Generated corners, spread over the whole card and a little past its edges.
pub fn scribble(corners: [(u8, u8)]) -> List<Point> {
  corners[..min(corners.size, 8)].map(((x, y)) => {
    point(F64(Int(x) * 149 % 256) * 4.0 - 30.0, F64(Int(y) * 83 % 256) * 3.0 - 20.0)
  })
}

pub fn track_of(stroke: [Point]) -> Track { eased(stroke) else panic("that stroke is a tap") }

pub fn straight(x1: F64, y1: F64, x2: F64, y2: F64) -> Track {
  track_of([point(x1, y1), point(x2, y2)])
}

// The tracks that a sheet ends up with when each of these scribbles is sewn into it.
pub fn sewn(scribbles: [List<(u8, u8)>]) -> List<Track> {
  var tracks = List<Track>()
  for corners in scribbles[..min(scribbles.size, 3)] {
    wanted = eased(scribble(corners)) else continue
    tracks.push(clear_part(wanted, tracks) else continue)
  }

  tracks
}

// Four sheets with up to two bowed zippers each. They're smaller on each sheet, and lie round the
// middle of the card, so that some can be reached and some can't.
pub fn nested_from(bows: [(u8, u8, u8)]) -> List<List<Track>> {
  var sheets = List.filled(4, List<Track>())
  for i, (a, b, c) in bows[..min(bows.size, 6)] {
    (sheet, size) = (i % 3, 330.0 - 80.0 * F64(i % 3))
    ends = [(-1.0, a), (0.0, b), (1.0, c)].map(((side, height)) => {
      (
        480.0 + side * size,
        360.0 + F64((Int(height) * 83 + 60 + 45 * i) % 256 - 128) * size / 400.0,
      )
    })

    sheets[sheet].push(clear_part(track_of(through(ends)), sheets[sheet]) else continue)
  }

  sheets
}

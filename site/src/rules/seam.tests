import ../support/strokes { arc, sewn, straight, track_of, wave }
import ./geometry { Spot, distance }
import ./track { Heading, Turn }

fn reaches_at_middle(seam: Seam) -> (F64, F64) {
  station = seam[seam.size / 2]
  (station.left_reach.round(), station.right_reach.round())
}

test "a lone zipper's ribs reach the edge of the card, or as far as ribs go" {
  expect reaches_at_middle(seams_of([straight(100.0, 200.0, 800.0, 200.0)])[0]) == (200.0, 400.0)
}

test "two zippers share the cloth between them" {
  seams = seams_of([straight(100.0, 200.0, 800.0, 200.0), straight(100.0, 440.0, 800.0, 440.0)])
  expect seams.map(reaches_at_middle) == [(200.0, 120.0), (120.0, 280.0)]
}

test "ribs inside a ring stop at its center" {
  (outside, inside) = reaches_at_middle(seams_of([track_of(arc(150.0, 0.9))])[0])
  expect 130.0 < inside <= 152.0 and outside > 200.0
}

test "a wavy zipper has nearly as much room as a straight one" {
  (left, right) = reaches_at_middle(seams_of([track_of(wave(35.0, 280.0))])[0])
  expect left > 280.0 and right > 280.0
}

// Whether the two ends of `b` are clearly on opposite sides of `a`.
fn straddles(a: Rib, b: Rib) -> Bool {
  near = a.direction.cross(b.root - a.root)
  far = a.direction.cross(b.root + b.direction * b.reach - a.root)
  min(near, far) < -0.01 and max(near, far) > 0.01
}

test "whatever is sewn, no two ribs cross and none leaves the card" (
  scribbles: List<List<(u8, u8)>>,
) {
  var ribs = List<Rib>()
  for seam in seams_of(sewn(scribbles)) {
    for i in 0..seam.size by 3 { ribs += Side.all.map(side => rib_of(seam[i], side)) }
  }

  for rib in ribs {
    tip = rib.root + rib.direction * rib.reach
    expect -0.01 < tip.x < 960.01 and -0.01 < tip.y < 720.01
    expect not ribs.any(other => straddles(rib, other) and straddles(other, rib))
  }
}

// The proofs take sines and cosines on trust, so this measures the stations themselves.
test "the stations of any track are 7 apart, turn as it does, and face along it" (
  start: Spot,
  heading: Heading,
  bends: List<Turn>,
) {
  turns = (bends + List.filled(7, 20) + List.filled(7, -20))[..min(bends.size + 14, 80)]
  seam = seams_of([Track { start, heading, turns }])[0]
  expect seam[0].at == start.point()
  for i in 1..seam.size - 1 {
    (arriving, leaving) = (seam[i].at - seam[i - 1].at, seam[i + 1].at - seam[i].at)
    expect arriving.length().is_near(7.0, 1e-6) and leaving.length().is_near(7.0, 1e-6)
    degrees = arriving.cross(leaving).atan2(arriving.dot(leaving)).to_degrees()
    expect degrees.is_near(F64(turns[i]) / 2.0, 1e-6)
    expect distance(toward(seam[i].angle), (arriving + leaving).normalize_or_zero()) < 1e-6
  }
}

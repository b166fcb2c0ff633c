// Works out how the cloth round each zipper can give way.
//
// From every tooth a rib runs out into the cloth on each side, like the bones of a fish. When the
// zipper opens, cloth slides only along ribs, and the far end of each rib stays still. Ribs are cut
// short so that no two cross, and that's why cloth never folds over itself or another zipper.
import math { pi }
import ./clearance { clearance }
import ./geometry { Point, card_height, card_width, distance, toward }
import ./track { Track, is_gentle_bend, pitch, tape_width }

const longest_rib = 400.0

// How far a rib may lean from square to its track, in radians.
const steepest_lean = 0.9

// The sides are those of someone who follows the slider as it opens.
pub table Side | sign: F64 {
  left         | -1.0
  right        | 1.0
}

// The place of one tooth. `across` is the direction of its right rib, and the left one is opposite.
pub data Station { at: Point, angle: F64, across: Point, left_reach: F64, right_reach: F64 }

pub type Seam = List<Station>

pub fn Station.reach(self, side: Side) -> F64 {
  if side == :left { @left_reach } else { @right_reach }
}

data Rib { root: Point, direction: Point, reach: F64 }

// Whether a seam has a station for each tooth of a track, at just that tooth's place and angle.
pub spec fn follows(seam: [Station], track: Track) -> Bool {
  seam.size == track.turns.size + 1 and every i in 0..seam.size {
    identical(seam[i].at, track.spine()[i]) and identical(seam[i].angle, track.angles()[i])
  }
}

// The seams of all the zippers on one sheet, which have to share its cloth.
pub fn seams_of(tracks: [Track]) -> List<Seam> {
  // Sharing the cloth changes only the ribs, so a zipper's teeth don't depend on its neighbors.
  claim result.size == tracks.size and every i in 0..tracks.size { follows(result[i], tracks[i]) }
  claim every seam in result {
    every i in 1..seam.size { is_gentle_bend(seam[i - 1].angle, seam[i].angle) }
  }

  var seams = tracks.map(unhindered)
  cuts = seams.map(cut_along)
  for edit seam in seams { shorten(edit seam, rib => reach_before_cuts(rib, cuts)) }
  ribs =
    seams.flat_map(seam => seam.flat_map(station => Side.all.map(side => rib_of(station, side))))
  for edit seam in seams {
    shorten(edit seam, rib => reach_before_ribs(rib, ribs))
    even_out(edit seam)
  }

  seams
}

fn unhindered(track: Track) -> Seam {
  (spine, angles) = (track.spine(), track.angles())
  drifts = drift_of(angles)
  List.filled_by(spine.size, i => Station {
    at: spine[i],
    angle: angles[i],
    across: toward(drifts[i] + pi / 2.0),
    left_reach: longest_rib,
    right_reach: longest_rib,
  })
}

// The track's general direction at each tooth. Ribs that were square to every wiggle would soon
// meet each other, and a wavy zipper would hardly open.
fn drift_of(angles: [F64]) -> List<F64> {
  var drifts: List<F64> = copy angles
  for _ in 0..40 {
    drifts = blurred(drifts, 6)
    for i, angle in angles {
      drifts[i] = drifts[i].clamp(angle - steepest_lean, angle + steepest_lean)
    }
  }

  blurred(drifts, 2)
}

fn rib_of(station: Station, side: Side) -> Rib {
  Rib { root: station.at, direction: station.across * side.sign, reach: station.reach(side) }
}

fn shorten(edit seam: Seam, reach_of: fn(Rib) -> F64) {
  for edit station in seam {
    station.left_reach = reach_of(rib_of(station, :left))
    station.right_reach = reach_of(rib_of(station, :right))
  }
}

// The line of a zipper, out to the ends of its tapes.
fn cut_along(seam: Seam) -> List<Point> {
  (first, last) = (seam[0], seam[seam.size - 1])
  var cut: List<Point> = [first.at - toward(first.angle) * tape_width]
  for station in seam { cut.push(station.at) }
  cut.push(last.at + toward(last.angle) * tape_width)
  cut
}

// A rib stops at the card's edge, or halfway to a zipper, whose own ribs need the other half.
// The end of a tape may be nearer than any teeth can be, but it never moves, so it needs no half.
fn reach_before_cuts(rib: Rib, cuts: [List<Point>]) -> F64 {
  var reach = min(
    distance_to_wall(rib.root.x, rib.direction.x, card_width),
    distance_to_wall(rib.root.y, rib.direction.y, card_height),
  )

  for cut in cuts {
    for i in 1..cut.size {
      (out, along) = crossing(rib, cut[i - 1], cut[i] - cut[i - 1]) else continue
      if out > pitch and 0.0 <= along <= 1.0 { reach = min(reach, max(out, clearance) / 2.0) }
    }
  }

  reach.clamp(0.0, rib.reach)
}

fn distance_to_wall(from: F64, speed: F64, far_wall: F64) -> F64 {
  if speed == 0.0 { return F64.infinity() }
  ((if speed > 0.0 { far_wall } else { 0.0 }) - from) / speed
}

// Where two ribs would cross, the one that has come further stops. Those of two neighboring teeth
// both stop, or the strip of cloth between them would twist.
fn reach_before_ribs(rib: Rib, others: [Rib]) -> F64 {
  var reach = rib.reach
  for other in others {
    (out, along) = crossing(rib, other.root, other.direction) else continue
    if along <= 0.0 or along > other.reach { continue }
    if along <= out + 0.01 or (along <= out + pitch and are_neighbors(rib, other)) {
      reach = min(reach, max(out, 0.0))
    }
  }

  reach
}

fn are_neighbors(a: Rib, b: Rib) -> Bool { distance(a.root, b.root) < 1.5 * pitch }

// How far out along a rib it meets a line, and how many times `direction` that is from `from`.
fn crossing(rib: Rib, from: Point, direction: Point) -> (F64, F64)? {
  slant = rib.direction.cross(direction)
  if slant.abs() < 1e-9 { return none }
  apart = from - rib.root
  (apart.cross(direction) / slant, apart.cross(rib.direction) / slant)
}

// Shortens ribs until each is nearly as long as the next, so that the lips are smooth.
fn even_out(edit seam: Seam) {
  left = smooth_under(seam.map(station => station.left_reach))
  right = smooth_under(seam.map(station => station.right_reach))
  for i, edit station in seam {
    (station.left_reach, station.right_reach) = (left[i], right[i])
  }
}

fn smooth_under(limits: [F64]) -> List<F64> {
  steepest = 1.2 * pitch
  var values: List<F64> = copy limits
  for i in 1..values.size { values[i] = min(values[i], values[i - 1] + steepest) }
  for i in reverse 1..values.size { values[i - 1] = min(values[i - 1], values[i] + steepest) }

  // Blurring spreads a value by six places, so each first drops to the lowest within six.
  lowest = List.filled_by(values.size, i => around(values, i, 6).min() else values[i])
  blurred(blurred(lowest, 3), 3)
}

fn blurred(values: [F64], radius: Int) -> List<F64> {
  List.filled_by(values.size, i => {
    near = around(values, i, radius)
    near.sum() / F64(near.size)
  })
}

fn around(values: [F64], middle: Int, radius: Int) -> [F64] {
  values[max(middle - radius, 0)..min(middle + radius + 1, values.size)]
}

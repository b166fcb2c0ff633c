// The line that a zipper follows. It's kept as a start and a list of turns, one for each step from
// a tooth to the next, so uneven teeth and bends that are too tight can't even be written down.
import math { pi, tau }
import ./geometry { Point, Spot, toward }

// The distance from each tooth to the next, which is on the other side.
pub const pitch = 7.0

// How far the tape reaches on each side of the teeth.
pub const tape_width = 20.0

pub const fewest_teeth = 14
pub const most_teeth = 400

// Headings and turns are in half degrees, clockwise.
pub const full_circle = 720

// Ten degrees a tooth is a bend with a radius of 40, which is twice the width of a tape.
pub const sharpest_turn = 20

// No track winds further than this, which limits how much its angles can lose to rounding.
const furthest_heading = full_circle + sharpest_turn * most_teeth

pub type Heading = Int where 0 <= it < full_circle
pub type Turn = Int where -sharpest_turn <= it <= sharpest_turn
pub type Turns = List<Turn> where fewest_teeth <= it.size + 1 <= most_teeth

pub data Track { start: Spot, heading: Heading, turns: Turns }

pub fn radians(heading: Int) -> F64 {
  claim if heading.abs() <= furthest_heading {
    (result - F64(heading) * (pi / 360.0)).abs() <= 1e-12
  }

  F64(heading) * tau / F64(full_circle)
}

// The heading on which the track arrives at each tooth. These don't wrap round at a full circle.
pub fn Track.headings(self) -> List<Int> {
  claim result.size == @turns.size + 1 and result[0] == @heading
  claim every i in 1..result.size { result[i] == result[i - 1] + @turns[i - 1] }

  // The track never turns by more than ten degrees from one tooth to the next.
  claim every i in 1..result.size { (result[i] - result[i - 1]).abs() * 360 <= 10 * full_circle }
  claim every heading in result { heading.abs() <= furthest_heading }

  var headings: List<Int> = [@heading]
  for i, turn in @turns { headings.push(headings[i] + turn) }

  headings
}

// Where each tooth sits while the zipper is shut.
pub fn Track.spine(self) -> List<Point> {
  spec arrivals = @headings()
  claim result.size == @turns.size + 1 and identical(result[0], @start.point())

  // Each tooth is one pitch on from the last, along the heading on which the track arrives at it.
  claim every i in 1..result.size {
    identical(result[i], result[i - 1] + toward(radians(arrivals[i])) * pitch)
  }

  headings = @headings()
  var spine: List<Point> = [@start.point()]
  for i in 1..headings.size {
    spine.push(spine[i - 1] + toward(radians(headings[i])) * pitch)
  }

  spine
}

// The way that each tooth faces while the zipper is shut, which is halfway between the step that
// arrives at it and the step that leaves.
pub fn Track.angles(self) -> List<F64> {
  spec arrivals = @headings()
  claim result.size == @turns.size + 1
  claim every i in 0..result.size {
    is_halfway(result[i], arrivals[i], arrivals[min(i + 1, result.size - 1)])
  }

  claim every i in 1..result.size { is_gentle_bend(result[i - 1], result[i]) }

  headings = @headings()
  angles = List.filled_by(
    headings.size,
    i => halfway(headings[i], headings[min(i + 1, headings.size - 1)]),
  )
  prove every i in 1..angles.size { is_gentle_bend(angles[i - 1], angles[i]) } by {
    halfways_bend_gently(
      angles[i - 1],
      angles[i],
      headings[i - 1],
      headings[i],
      headings[min(i + 1, headings.size - 1)],
    )
  }

  angles
}

fn halfway(from: Int, to: Int) -> F64 {
  claim if from.abs() <= furthest_heading and to.abs() <= furthest_heading {
    is_halfway(result, from, to)
  }

  (radians(from) + radians(to)) / 2.0
}

// These two are about angles in radians, and allow for rounding.
pub spec fn is_gentle_bend(from: F64, to: F64) -> Bool { (to - from).abs() <= pi / 18.0 + 1e-9 }

spec fn is_halfway(angle: F64, from: Int, to: Int) -> Bool {
  opaque
  (angle - (F64(from) + F64(to)) * (pi / 720.0)).abs() <= 1e-11
}

proof fn halfways_bend_gently(first: F64, second: F64, a: Int, b: Int, c: Int) {
  require a.abs() <= furthest_heading, (b - a).abs() <= 20, (c - b).abs() <= 20
  require is_halfway(first, a, b), is_halfway(second, b, c)
  claim is_gentle_bend(first, second)
}

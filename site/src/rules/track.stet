// The line that a zipper follows. It's kept as a start and a list of turns, one for each step from
// a tooth to the next, so uneven teeth and bends that are too tight can't even be written down.
import math { tau }
import ./geometry { Point, Spot, toward }

// The distance from each tooth to the next, which is on the other side.
pub const pitch = 7.0

// How far the tape reaches on each side of the teeth.
pub const tape_width = 20.0

pub const fewest_teeth = 14
pub const most_teeth = 400

// Headings and turns are in half degrees, clockwise.
pub const full_circle = 720

// Ten degrees a tooth is a bend with a radius of 40, which is twice the width of a tape.
pub const sharpest_turn = 20

pub type Heading = Int where 0 <= it < full_circle
pub type Turn = Int where -sharpest_turn <= it <= sharpest_turn
pub type Turns = List<Turn> where fewest_teeth <= it.size + 1 <= most_teeth

pub data Track { start: Spot, heading: Heading, turns: Turns }

pub fn radians(heading: Int) -> F64 { F64(heading) * tau / F64(full_circle) }

// The heading on which the track arrives at each tooth. These don't wrap round at a full circle.
pub fn Track.headings(self) -> List<Int> {
  claim result.size == @turns.size + 1

  // The track never turns by more than ten degrees from one tooth to the next.
  claim every i in 1..result.size { (result[i] - result[i - 1]).abs() * 360 <= 10 * full_circle }

  var headings: List<Int> = [@heading]
  for i, turn in @turns { headings.push(headings[i] + turn) }
  headings
}

// Where each tooth sits while the zipper is shut.
pub fn Track.spine(self) -> List<Point> {
  claim result.size == @turns.size + 1

  headings = @headings()
  var spine: List<Point> = [@start.point()]
  for i in 1..headings.size {
    spine.push(spine[i - 1] + toward(radians(headings[i])) * pitch)
  }

  spine
}

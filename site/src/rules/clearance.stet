// A zipper can't be sewn across another, across itself or off the cloth. So a track is cut down to
// its longest part that has room.
import ./geometry { Point, Spot, distance, kept_inside }
import ./track { Track, Turns, full_circle }

// The teeth of two zippers stay this far apart, which leaves some cloth between their tapes.
pub const clearance = 56.0
pub const edge_clearance = 40.0

// Teeth that are fewer than this many apart are close just because they follow each other.
const neighborhood = 10

// Returns none if no part that has room is long enough to work.
pub fn fitted(track: Track, others: [Track]) -> Track? {
  spine = track.spine()
  taken = others.flat_map(Track.spine)
  (from, to) = longest_clear_run(spine, spine.map(at => has_room(at, taken)))
  if from == to { return none }
  Track {
    start: Spot.nearest(spine[from]),
    heading: track.headings()[from].floor_mod(full_circle),
    turns: try Turns.of(copy track.turns[from..to - 1]),
  }
}

fn has_room(at: Point, taken: [Point]) -> Bool {
  kept_inside(at, edge_clearance) == at and not taken.any(other => are_close(at, other))
}

fn are_close(a: Point, b: Point) -> Bool { distance(a, b) < clearance }

// The longest range of teeth that all have room, and in which the track doesn't come back on
// itself.
fn longest_clear_run(spine: [Point], is_free: [Bool]) -> (Int, Int) {
  var best = (0, 0), from = 0
  for last, at in spine {
    if not is_free[last] { from = last + 1 }
    for earlier in from..last + 1 - neighborhood {
      if are_close(at, spine[earlier]) { from = earlier + 1 }
    }

    if last + 1 - from > best.1 - best.0 { best = (from, last + 1) }
  }

  best
}

// A zipper can't be sewn across another, across itself or off the cloth. So a track is cut down to
// its longest part that has room.
import ./geometry { Point, Spot, card_height, card_width, distance, kept_inside }
import ./track { Track, Turns, full_circle }

// The teeth of two zippers stay this far apart, which leaves some cloth between their tapes.
pub const clearance = 56.0
pub const edge_clearance = 40.0

// Teeth that are fewer than this many apart are close just because they follow each other.
const neighborhood = 10

// Moving a track's clear part to start on a whole spot can cost it up to this much room.
const rounding = 1.0

// Whether a zipper stays on the card, and doesn't come back on itself. This and `are_apart` judge
// what `clear_part` makes, so they share no code with it.
pub fn lies_clear(track: Track) -> Bool {
  spec teeth = track.spine()
  claim result == every i, at in teeth {
    39.0 <= at.x <= 921.0
      and 39.0 <= at.y <= 681.0
      and every earlier in 0..i - 9 { distance(at, teeth[earlier]) >= 55.0 }
  }

  spine = track.spine()
  margin = edge_clearance - rounding
  for i, at in spine {
    is_on_card = margin <= at.x <= card_width - margin and margin <= at.y <= card_height - margin
    if not is_on_card or not keeps_off(at, spine[..max(i + 1 - neighborhood, 0)]) { return false }
  }

  true
}

pub fn are_apart(track: Track, other: Track) -> Bool {
  claim result == every at in track.spine() {
    every tooth in other.spine() { distance(at, tooth) >= 55.0 }
  }

  teeth = other.spine()
  track.spine().all(at => keeps_off(at, teeth))
}

fn keeps_off(at: Point, teeth: [Point]) -> Bool {
  teeth.all(tooth => distance(at, tooth) >= clearance - rounding)
}

// Returns none if no part that has room is long enough to work.
pub fn clear_part(track: Track, others: [Track]) -> Track? {
  spine = track.spine()
  taken = others.flat_map(Track.spine)
  (from, to) = longest_clear_run(spine, spine.map(at => has_room(at, taken)))
  if from == to { return none }
  Track {
    start: Spot.nearest(spine[from]),
    heading: track.headings()[from].floor_mod(full_circle),
    turns: try Turns.of(copy track.turns[from..to - 1]),
  }
}

fn has_room(at: Point, taken: [Point]) -> Bool {
  kept_inside(at, edge_clearance) == at and not taken.any(other => are_close(at, other))
}

fn are_close(a: Point, b: Point) -> Bool { distance(a, b) < clearance }

// The longest range of teeth that all have room, and in which the track doesn't come back on
// itself.
fn longest_clear_run(spine: [Point], is_free: [Bool]) -> (Int, Int) {
  var best = (0, 0), from = 0
  for last, at in spine {
    if not is_free[last] { from = last + 1 }
    for earlier in from..last + 1 - neighborhood {
      if are_close(at, spine[earlier]) { from = earlier + 1 }
    }

    if last + 1 - from > best.1 - best.0 { best = (from, last + 1) }
  }

  best
}

// Turns a freehand stroke into a track. Smoothing rounds its corners as well as it can, and then
// the track follows the result without ever turning harder than teeth allow.
import ./clearance { clear_part }
import ./geometry {
  Point, Spot, angle_of, distance, kept_inside, point, pressed_inside, resampled, toward,
}
import ./tap { setting_off, shortest_stroke }
import ./track { Track, Turn, fewest_teeth, full_circle, most_teeth, pitch, radians, sharpest_turn }

// Strokes are pushed this far in from the card's edges, to leave room for the tapes.
const margin = 52.0

const most_rounds = 40

pub fn eased(stroke: [Point]) -> Track? {
  // Wherever it's drawn, every stroke that tap.stet says is long enough gets a track.
  claim (result is not none) == any at in stroke { distance(at, stroke[0]) >= 12.0 }

  direction = try setting_off(stroke)
  var line = pressed_inside(stroke, margin)

  // Pushing a stroke in from the edge can squash it, and then it goes the way that it set off.
  if setting_off(line) is none { line = [line[0], line[0] + direction * shortest_stroke] }
  track = followed(rounded(steadied(line)))
  if clear_part(track, []) is none { moved_inside(track) } else { track }
}

// This is for a track that would have too few teeth left if it were cut off at the card's edge.
fn moved_inside(track: Track) -> Track {
  var shift = point(0.0, 0.0)
  for at in track.spine() { shift = kept_inside(at + shift, margin) - at }
  Track { ..track, start: Spot.nearest(track.start.point() + shift) }
}

// Takes out the tremble of a hand.
fn steadied(stroke: [Point]) -> List<Point> {
  var line = resampled(stroke, pitch)
  line.truncate(2 * most_teeth)
  for _ in 0..6 { relax(edit line, List.filled(line.size, true)) }
  resampled(line, pitch)
}

// Smooths the line round each bend that's too tight, and leaves the rest of it as it was drawn.
fn rounded(stroke: [Point]) -> List<Point> {
  var line: List<Point> = copy stroke
  for _ in 0..most_rounds {
    is_loose = near_tight_bends(line)
    if not is_loose.has(true) { break }
    for _ in 0..4 { relax(edit line, is_loose) }
    line = resampled(line, pitch)
  }

  line
}

fn near_tight_bends(line: [Point]) -> List<Bool> {
  // This aims a little under the limit, so that the track has some turn to spare for following.
  straight_enough = (radians(sharpest_turn) * 0.95).cos()
  var is_near = List.filled(line.size, false)
  for i in 1..line.size - 1 {
    (before, after) = (line[i] - line[i - 1], line[i + 1] - line[i])
    if before.dot(after) < straight_enough * before.length() * after.length() {
      is_near[max(i - 1, 0)..min(i + 2, line.size)].fill(true)
    }
  }

  is_near
}

// Moves each loose point halfway to the middle of its neighbors. The two ends stay.
fn relax(edit line: List<Point>, is_loose: [Bool]) {
  before = copy line
  for i in 1..line.size - 1 {
    if is_loose[i] {
      line[i] = before[i].mix(before[i - 1].mix(before[i + 1], 0.5), 0.5)
    }
  }
}

// Lays one tooth after another, steering for a point a little way ahead on the line.
fn followed(line: [Point]) -> Track {
  start = Spot.nearest(line[0])
  first_heading = heading_of(line[min(2, line.size - 1)] - line[0])
  var at = start.point(), heading: Int = first_heading, aim = 0, turns = List<Turn>()
  while turns.size + 1 < most_teeth {
    while aim < line.size - 1 and is_reached(line[aim], at, heading, 2.0 * pitch) { aim += 1 }
    has_arrived = aim == line.size - 1 and is_reached(line[aim], at, heading, pitch / 2.0)
    if has_arrived { break }
    turn = turn_between(heading, heading_of(line[aim] - at))
    turns.push(turn)
    heading += turn
    at += toward(radians(heading)) * pitch
  }

  // A very short stroke is carried straight on, until it's long enough to work.
  while turns.size + 1 < fewest_teeth { turns.push(0) }
  Track { start, heading: first_heading, turns }
}

// A point that's close behind counts as reached too, or the track would circle it for ever.
fn is_reached(target: Point, at: Point, heading: Int, within: F64) -> Bool {
  gap = distance(target, at)
  gap < within or (gap < 12.0 * pitch and (target - at).dot(toward(radians(heading))) < 0.0)
}

fn heading_of(vector: Point) -> track.Heading {
  (angle_of(vector) / radians(1)).round().to_int_clamped(-360, 360).floor_mod(full_circle)
}

// The shorter way round from one heading to another, as far as one tooth can turn.
fn turn_between(from: Int, to: Int) -> Turn {
  half = full_circle / 2
  ((to - from + half).floor_mod(full_circle) - half).clamp(-sharpest_turn, sharpest_turn)
}

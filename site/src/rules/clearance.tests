import ../support/strokes { arc, scribble, sewn, straight, through, track_of, wave }
import ./easing { eased }

test "a track that has room is left whole" {
  wavy = track_of(wave(60.0, 300.0))
  expect clear_part(wavy, [straight(100.0, 100.0, 800.0, 100.0)]) == wavy
}

test "a track that crosses another keeps its longer side" {
  upright = straight(300.0, 101.0, 300.0, 600.0)
  spine =
    (clear_part(straight(100.0, 300.0, 800.0, 300.0), [upright]) else panic("no room")).spine()

  // The teeth are at 100, 107 and so on, and 359 is the first that's 56 past the upright.
  expect (spine[0].x, spine[spine.size - 1].x) == (359.0, 800.0)
}

test "a track that lies along another has no room" {
  first = straight(100.0, 300.0, 800.0, 300.0)
  expect clear_part(straight(200.0, 340.0, 700.0, 340.0), [first]) is none
  expect clear_part(straight(200.0, 360.0, 700.0, 360.0), [first]) is not none
}

test "a loop stops just short of its own start" {
  spine = (clear_part(track_of(arc(150.0, 1.2)), []) else panic("no room")).spine()
  expect 55.0 < distance(spine[0], spine[spine.size - 1]) < 64.0
}

test "whatever is drawn, no two tapes touch and none leaves the card" (
  scribbles: List<List<(u8, u8)>>,
) {
  spines = sewn(scribbles).map(Track.spine)
  for a, first in spines {
    for i, at in first {
      expect 30.0 < at.x < 930.0 and 30.0 < at.y < 690.0
      expect first[min(i + 10, first.size)..].all(other => distance(at, other) > 50.0)
      expect spines[a + 1..].all(second => second.all(other => distance(at, other) > 50.0))
    }
  }
}

test "a flick toward an edge or a corner still gets a whole zipper" {
  flick = each(straight(880.0, 300.0, 940.0, 300.0), straight(80.0, 80.0, 20.0, 20.0))
  expect clear_part(flick, []) == flick
}

test "on a bare sheet, every stroke that isn't a tap becomes a zipper" (
  corners: List<(u8, u8)>,
  shrink: u8,
) {
  stroke = scribble(corners)
  small = stroke.map(at => stroke[0].mix(at, 1.0 / F64(1 + shrink % 16)))
  expect clear_part(eased(small) else return, []) is not none
}

test "a stroke that stays close to an edge or a corner isn't taken for a tap" {
  (from, to) = each(
    ((5.0, 300.0), (60.0, 300.0)),
    ((10.0, 10.0), (55.0, 55.0)),
    ((930.0, 300.0), (1400.0, 300.0)),
  )
  stroke = through([from, to])
  track = eased(stroke) else panic("it was taken for a tap")
  expect clear_part(track, []) == track and track.turns.size == 13
  spine = track.spine()
  expect (spine[13] - spine[0]).dot((stroke[1] - stroke[0]).normalize_or_zero()) > 90.0
}

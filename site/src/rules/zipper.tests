import ../support/strokes { arc, sewn, straight, track_of, wave }
import ./geometry { distance }
import ./seam { seams_of }
import ./track { Track }

fn laid(track: Track) -> Zipper { Zipper(seams_of([track])[0]) }

fn opened(take zipper: Zipper, to: Int) -> Zipper {
  zipper.slide_to(to)
  zipper.settle()
  zipper
}

test "both lips part, and the lower one sags further" {
  zipper = opened(
    laid(each(straight(130.0, 360.0, 830.0, 360.0), straight(830.0, 360.0, 130.0, 360.0))),
    100,
  )
  heights = zipper.opening().map(at => at.y - 360.0)
  expect -140.0 < (heights.min() else 0.0) < -110.0
  expect 180.0 < (heights.max() else 0.0) < 230.0
}

test "an upright opening is widest below its middle" {
  zipper = opened(laid(straight(480.0, 80.0, 480.0, 640.0)), 80)
  expect (zipper.opening().max_by(at => at.x) else panic("it's shut")).y > 380.0
}

test "the page shows only behind the slider" {
  zipper = opened(laid(straight(130.0, 360.0, 830.0, 360.0)), 50)
  expect zipper.shows(point(300.0, 400.0)) and zipper.shows(point(300.0, 320.0))
  expect not zipper.shows(point(600.0, 361.0)) and not zipper.shows(point(300.0, 560.0))
}

test "teeth fan round a bend, each square to the radius" {
  for tooth in laid(track_of(arc(120.0, 0.5))).teeth()[8..45] {
    expect toward(tooth.angle).dot((tooth.at - point(480.0, 360.0)) / 120.0).abs() < 0.04
  }
}

test "the parted teeth of a wavy zipper are still evenly spaced" {
  teeth = opened(laid(track_of(wave(50.0, 500.0))), 100).teeth()
  for i in 2..100 { expect 14.0 < distance(teeth[i - 2].at, teeth[i].at) < 19.0 }
}

test "the lips overshoot, and then come to rest" {
  var zipper = laid(straight(130.0, 360.0, 830.0, 360.0)), deepest = 0.0
  seconds = each(0.016, 0.033)
  zipper.slide_to(60)
  for _ in 0..100 {
    zipper.sway(seconds)
    deepest = max(deepest, zipper.droop)
  }

  expect zipper.is_at_rest() and deepest > zipper.droop + 2.0
}

test "however a zipper has been worked, shutting it puts each tooth between its old partners" (
  scribbles: List<List<(u8, u8)>>,
  pulls: List<u8>,
) {
  var zipper = laid(sewn(scribbles).first() else return)
  before = zipper.teeth()
  for pull in pulls {
    zipper.slide_to(Int(pull) % zipper.seam.size)
    zipper.sway(0.016)
  }

  zipper.slide_to(0)
  teeth = zipper.teeth()
  expect teeth == before
  for i in 1..teeth.size - 1 {
    touching = teeth.filter(other => 0.0 < distance(other.at, teeth[i].at) < 10.0)
    expect touching == [before[i - 1], before[i + 1]]
    expect touching.all(other => other.side != teeth[i].side)
  }
}

test "whatever is sewn, it opens, and no opening takes in another zipper or the card's edge" (
  scribbles: List<List<(u8, u8)>>,
) {
  zippers = seams_of(sewn(scribbles)).map(seam => opened(Zipper(seam), seam.size - 1))
  for i, zipper in zippers {
    (left, right, opening) = (zipper.lip(:left), zipper.lip(:right), zipper.opening())
    expect List.filled_by(left.size, at => distance(left[at], right[at])).any(gap => gap > 10.0)
    expect opening.all(at => 15.0 < at.x < 945.0 and 15.0 < at.y < 705.0)
    for other in zippers[i + 1..] { expect not other.opening().any(at => encloses(opening, at)) }
  }
}

test "a short zipper that's wedged between the ends of two others still opens" {
  tracks = [
    straight(440.0, 360.0, 531.0, 360.0),
    straight(485.0, 304.0, 665.0, 100.0),
    straight(485.0, 416.0, 305.0, 620.0),
  ]
  zipper = opened(Zipper(seams_of(tracks)[0]), 13)
  expect distance(zipper.lip(:left)[6], zipper.lip(:right)[6]) > 10.0
}

// Finds the slider that a hand has taken hold of, and the tooth that it's pulling toward.
import ./geometry { Point, distance, distance_to_segment }
import ./pile { Pile, Slider }
import ./zipper { Zipper }

// A hand takes a tab by its round end, which is drawn from 31 to 57 along it. So its reach is
// measured from a line this long. room.stet has to clear that end, and so goes by its center.
const grip_length = 48.0

// How many teeth ahead a slider looks, so that a wiggle doesn't hold it back.
const lookahead = 24

// The nearest slider whose body or tab is within reach. One that can be pulled comes first, and a
// covered one is found only if the hand is on a part of it that peeks out.
pub fn slider_near(pile: Pile, at: Point, reach: F64) -> Slider? {
  near = pile.sliders()
    .filter(slider => distance_to_slider(pile.zipper(slider), at) <= reach)
    .sorted_by(slider => distance_to_slider(pile.zipper(slider), at))
  if near.first_where(slider => pile.can_pull(slider)) is some(slider) { return slider }
  near.first_where(slider => slider.sheet == pile.sheet_at(at))
}

fn distance_to_slider(zipper: Zipper, at: Point) -> F64 {
  body = zipper.slider().at
  distance_to_segment(at, body, body + zipper.hang() * grip_length)
}

// Follows the track for as long as that gets nearer, so a slider never jumps across a loop.
pub fn tooth_toward(zipper: Zipper, target: Point) -> Int {
  var tooth = zipper.parted
  loop {
    var nearest = tooth
    for other in max(tooth - lookahead, 0)..min(tooth + lookahead + 1, zipper.seam.size) {
      if distance(zipper.seam[other].at, target) < distance(zipper.seam[nearest].at, target) {
        nearest = other
      }
    }

    if nearest == tooth { return tooth }
    tooth = nearest
  }
}

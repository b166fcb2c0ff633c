// Tells a tap from a drag or a stroke. A press is a tap if it keeps within any one of these three
// distances from where it began.
import ./geometry { Point, distance }

// This is for every press, and is 8 of the screen's pixels. The half allows for rounding.
const tap_pixels = 8.5

// These two are in the card's units, so they come to more only on a card that's drawn large. One is
// for a press on a slider, and the other for one with Zipper.
const shortest_drag = 9.0
pub const shortest_stroke = 12.0

// A pointer that's down. A pixel is in the window, and a place is on the card.
pub type Press {
  first_pixel: Point,
  first_place: Point,
  has_left_pixel: Bool = false,

  // Only a press on a slider has to go `shortest_drag`, so for any other this starts true.
  has_left_place: Bool,

  // Where it has been since it was last acted on.
  held_back: List<Point> = [],
}

pub fn Press.new(pixel: Point, place: Point, is_on_slider: Bool) -> Press {
  Press { first_pixel: pixel, first_place: place, has_left_place: not is_on_slider }
}

// The places to act on now. They're held back while the press may be a tap, so that a tap is all in
// one place, and a stroke still gets its start. A pinch spreads each of the window's pixels over
// `zoom` of the screen's.
pub fn Press.follow(edit self, pixel: Point, place: Point, zoom: F64) -> List<Point> {
  if distance(pixel, @first_pixel) * zoom > tap_pixels { @has_left_pixel = true }
  if distance(place, @first_place) >= shortest_drag { @has_left_place = true }
  if @has_left_place { @held_back.push(place) }
  if @has_left_pixel { replace(edit @held_back, []) } else { [] }
}

// The direction in which a stroke with Zipper leaves its start, or none for a tap.
pub fn setting_off(stroke: [Point]) -> Point? {
  away = try stroke.first_where(at => distance(at, stroke[0]) >= shortest_stroke)
  (away - stroke[0]).normalize_or_zero()
}

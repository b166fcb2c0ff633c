// Follows one pointer over the card, and decides what it's doing.
import browser
import ../rules/geometry { Point, card_width, distance, point }
import ../rules/grip { slider_near }
import ../rules/pile { Slider }
import ./desk
import ./making
import ./pulling
import ./visit

pub type Cursor = plain | aiming | open | closed

// A press that stays within 8 of the screen's pixels is a tap. The half allows for rounding.
const tap_pixels = 8.5

data Press {
  id: Int,

  // In the window's pixels.
  origin: Point,
  is_tap: Bool = true,

  // Where on the card it has been since it was last acted on.
  path: List<Point> = [],
}

// The pointer that's pressed. Any other finger is ignored until this one lifts.
var pressed: Press? = none
var is_over_slider = false

// Drawing lays a sheet flat, so a hand that's pulling must never be drawing as well.
tested claim not pulling.is_holding or making.stroke is none

pub live is_pressed = @pressed is not none

pub live cursor: Cursor = if pulling.is_holding {
  :closed
} else if @is_over_slider {
  :open
} else if visit.purpose == :making {
  :aiming
} else {
  :plain
}

pub fn press(event: PointerEvent) {
  if event.button != 0 or (@pressed is some(held) and held.id != event.id) { return }
  abandon()
  @pressed = Press { id: event.id, origin: pixel_of(event) }
  if slider_under(event) is some(slider) {
    pulling.take_hold(slider, place_of(event))
  } else if visit.purpose == :making {
    making.begin(place_of(event))
  }
}

pub fn move(event: PointerEvent) {
  if @pressed is none { return hover(event) }
  if edit @pressed is some(held) and held.id == event.id {
    for at in held.follow(event) {
      pulling.drag(at)
      making.extend(at)
    }
  }
}

// The places to act on now. They're held back while the press may be a tap, so that a tap is all in
// one place, and a stroke still gets its start.
fn Press.follow(edit self, event: PointerEvent) -> List<Point> {
  @path.push(place_of(event))

  // A pinch spreads each of the window's pixels over several of the screen's.
  zoom = window.visual_viewport?.scale else 1.0
  if distance(pixel_of(event), @origin) * zoom > tap_pixels { @is_tap = false }
  if @is_tap { [] } else { replace(edit @path, []) }
}

pub fn release(event: PointerEvent) {
  if @pressed?.id != event.id { return }
  @pressed = none
  pulling.let_go()
  making.finish()
}

pub fn cancel(event: PointerEvent) {
  if @pressed?.id == event.id { abandon() }
}

// Ends whatever the pointer was doing, and adds nothing to the card.
pub fn abandon() {
  @pressed = none
  pulling.drop()
  making.drop()
}

fn hover(event: PointerEvent) {
  @is_over_slider = slider_under(event) is not none
  is_aiming = visit.purpose == :making and not @is_over_slider and not event.touch
  making.hover(if is_aiming { place_of(event) } else { none })
}

pub fn leave() {
  @is_over_slider = false
  making.hover(none)
}

fn pixel_of(event: PointerEvent) -> Point { point(event.client_x, event.client_y) }

fn place_of(event: PointerEvent) -> Point { point(event.x, event.y) * (card_width / event.width) }

// On a small screen a slider is smaller than a fingertip, so a finger gets more reach.
fn slider_under(event: PointerEvent) -> Slider? {
  pixels = if event.touch { 22.0 } else { 10.0 }
  slider_near(desk.pile, place_of(event), max(24.0, pixels * card_width / event.width))
}

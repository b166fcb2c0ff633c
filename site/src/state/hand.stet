// Follows one pointer over the card, and decides what it's doing.
import browser
import ../rules/geometry { Point, card_width, point }
import ../rules/grip { slider_near }
import ../rules/pile { Slider }
import ../rules/tap { Press }
import ./desk
import ./making
import ./pulling
import ./visit

pub type Cursor = plain | aiming | open | closed

data Pointer { id: Int, press: Press }

// The pointer that's pressed. Any other finger is ignored until this one lifts.
var pressed: Pointer? = none
var is_over_slider = false

// Drawing lays a sheet flat, so a hand that's pulling must never be drawing as well.
tested claim not pulling.is_holding or making.stroke is none

pub live is_pressed = @pressed is not none

pub live cursor: Cursor = if pulling.is_holding {
  :closed
} else if @is_over_slider {
  :open
} else if visit.purpose == :making {
  :aiming
} else {
  :plain
}

pub fn press(event: PointerEvent) {
  if event.button != 0 or (@pressed is some(held) and held.id != event.id) { return }
  abandon()
  found = slider_under(event)
  @pressed = Pointer {
    id: event.id,
    press: Press(pixel_of(event), place_of(event), is_on_slider: found is not none),
  }

  if found is some(slider) {
    pulling.perform(:take_hold(slider, place_of(event)))
  } else if visit.purpose == :making {
    making.begin(place_of(event))
  }
}

pub fn move(event: PointerEvent) {
  if @pressed is none { return hover(event) }
  if edit @pressed is some(held) and held.id == event.id {
    zoom = window.visual_viewport?.scale else 1.0
    for at in held.press.follow(pixel_of(event), place_of(event), zoom) {
      pulling.perform(:drag(at))
      making.extend(at)
    }
  }
}

pub fn release(event: PointerEvent) {
  if @pressed?.id != event.id { return }
  @pressed = none
  pulling.perform(:let_go)
  making.finish()
}

pub fn cancel(event: PointerEvent) {
  if @pressed?.id == event.id { abandon() }
}

// Ends whatever the pointer was doing, and adds nothing to the card.
pub fn abandon() {
  @pressed = none
  pulling.drop()
  making.drop()
}

fn hover(event: PointerEvent) {
  @is_over_slider = slider_under(event) is not none
  is_aiming = visit.purpose == :making and not @is_over_slider and not event.touch
  making.hover(if is_aiming { place_of(event) } else { none })
}

pub fn leave() {
  @is_over_slider = false
  making.hover(none)
}

fn pixel_of(event: PointerEvent) -> Point { point(event.client_x, event.client_y) }

fn place_of(event: PointerEvent) -> Point { point(event.x, event.y) * (card_width / event.width) }

// On a small screen a slider is smaller than a fingertip, so a finger gets more reach.
fn slider_under(event: PointerEvent) -> Slider? {
  pixels = if event.touch { 22.0 } else { 10.0 }
  slider_near(desk.pile, place_of(event), max(24.0, pixels * card_width / event.width))
}

// Changing the card by hand. A stroke goes on whichever sheet shows where it starts, so a zipper
// that's drawn inside an open one is sewn into the sheet below.
import ../art/picking { piece_at }
import ../rules/card { Mark, Phrase, Refusal, Shape, Zip, most_marks, most_zippers }
import ../rules/easing { eased }
import ../rules/geometry { Point, Spot, distance }
import ../rules/pile { Slider }
import ../rules/thinning { thinned }
import ./desk
import ./kit
import ./message_fit
import ./notices
import ./work

// A hand that has moved less than this adds no point to its stroke.
const shortest_step = 3.0

pub data Stroke { sheet: Int, points: List<Point> }

pub type Draft = zip(Zip) | mark(Mark)

pub var stroke: Stroke? = none

// Where a mouse is, while it isn't pressed.
var hovered: Point? = none

// A patch or a phrase shows under the mouse before it's put down, as if that were a stroke.
pub live trial: Stroke? = if @stroke is none and kit.tool is :patch | :words {
  @hovered.map(stroke_from)
} else {
  @stroke
}

// What would be added if the hand were lifted now.
pub live draft: Draft? = if @trial is some(trial) { draft_of(trial) } else { none }

fn stroke_from(at: Point) -> Stroke { Stroke { sheet: desk.pile.sheet_at(at), points: [at] } }

fn Stroke.end(self) -> Point { @points[@points.size - 1] }

fn draft_of(drawn: Stroke) -> Draft? {
  if kit.tool != :zipper { return :mark(try mark_of(drawn)) }
  track = desk.card.sheets[drawn.sheet].room_for(try eased(drawn.points)) catch _ { return none }
  :zip(Zip { track, tape: kit.thread })
}

fn mark_of(drawn: Stroke) -> Mark? {
  shape: Shape = match kit.tool {
    :yarn => :line(thinned(drawn.points))
    :patch => :patch(kit.patch, Spot.nearest(drawn.end()))
    :words => :words(try Phrase.of(kit.phrase.trim()), Spot.nearest(drawn.end()))
    :zipper | :message | :unpick => return none
  }

  Mark { shape, thread: kit.thread, gauge: kit.gauge }
}

pub fn hover(at: Point?) { @hovered = at }

pub fn begin(at: Point) {
  @stroke = stroke_from(at)
  flatten_under_draft()
}

pub fn extend(to: Point) {
  if edit @stroke is some(stroke) and distance(to, stroke.end()) >= shortest_step {
    stroke.points.push(to)
  }

  flatten_under_draft()
}

// What's drawn has to land where the hand put it, so its sheet can't be hanging open.
fn flatten_under_draft() {
  if @stroke is some(stroke) and @draft is not none { desk.flatten(stroke.sheet) }
}

pub fn drop() {
  @stroke = none
  @hovered = none
}

pub fn finish() {
  drawn = @stroke.take() else return
  {
    match kit.tool {
      :zipper => sew(drawn)
      :yarn | :patch | :words => decorate(drawn)
      :message => notices.say("Type in the box, and the message finds its own place.")
      :unpick => unpick(drawn.end())
    }
  } catch refusal {
    notices.say(excuse(refusal))
  }
}

fn decorate(drawn: Stroke) {
  mark = mark_of(drawn) else return notices.say("Type your words first.")
  var card = work.card
  card.draw(drawn.sheet, mark)
  work.change_to(card)
}

fn unpick(at: Point) {
  sheet = desk.pile.sheet_at(at)
  writing = if sheet == desk.card.bottom() { message_fit.writing } else { none }
  piece =
    piece_at(desk.card.sheets[sheet], desk.pile.layers[sheet].zippers, writing, at) else return
  var card = work.card
  card.unpick(sheet, piece)
  work.change_to(card)
}

fn sew(drawn: Stroke) {
  track = eased(drawn.points) else return notices.say("Drag across the cloth to sew a zipper.")
  (sheet_count, deepest) = (work.card.sheets.size, desk.outlook.last_sheet())
  var card = work.card
  card.sew(drawn.sheet, Zip { track, tape: kit.thread })
  work.change_to(card)

  // The maker is told of anything that they might not have expected.
  slider = Slider { sheet: drawn.sheet, zipper: card.sheets[drawn.sheet].zips.size - 1 }
  if card.sheets.size > sheet_count { notices.say("There's a new sheet under that zipper.") }
  if desk.pile.zipper(slider).last() < track.turns.size {
    notices.say("Zippers can't cross or leave the cloth, so that one stops short.")
  }

  if desk.outlook.is_stuck(slider) {
    notices.say("The sheets above hide that slider, so your friend can't pull it.")
  } else if desk.outlook.last_sheet() < deepest {
    notices.say(
      "That zipper narrows the opening beside it, which now hides the way to sheet {deepest + 1}."
    )
  }
}

fn excuse(refusal: Refusal) -> Text {
  match refusal {
    :no_room => "There's no room for a zipper there. Try some clear cloth."
    :too_many_zippers => "A sheet holds {most_zippers} zippers at most."
    :too_many_marks => "A sheet holds {most_marks} drawings at most."
  }
}

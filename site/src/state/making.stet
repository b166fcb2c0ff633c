// Adding to the card. A stroke goes on whichever sheet shows where it starts, so a zipper that's
// drawn inside an open one is sewn into the sheet below.
import ../rules/card { Refusal, Zip, most_marks, most_zippers }
import ../rules/easing { eased }
import ../rules/geometry { Point, distance }
import ./desk
import ./kit
import ./notices

// A hand that has moved less than this adds no point to its stroke.
const shortest_step = 4.0

pub data Stroke { sheet: Int, points: List<Point> }

pub var stroke: Stroke? = none

// The zipper that the stroke would become if the hand were lifted now.
pub live draft_zip: Zip? = zip_from(@stroke)

fn zip_from(drawn: Stroke?) -> Zip? {
  Stroke { sheet, points } = try drawn
  track = desk.card.sheets[sheet].room_for(try eased(points)) catch _ { return none }
  Zip { track, tape: kit.thread }
}

pub fn begin(at: Point) {
  @stroke = Stroke { sheet: desk.pile.sheet_at(at), points: [at] }
}

pub fn extend(to: Point) {
  if edit @stroke is some(stroke)
      and distance(to, stroke.points[stroke.points.size - 1]) >= shortest_step {
    stroke.points.push(to)
  }

  if @stroke is some(stroke) and @draft_zip is not none { desk.flatten(stroke.sheet) }
}

pub fn drop() { @stroke = none }

pub fn finish() {
  drawn = @stroke.take() else return
  sew(drawn) catch refusal { notices.say(excuse(refusal)) }
}

fn sew(drawn: Stroke) {
  track = eased(drawn.points) else return notices.say("Drag across the cloth to sew a zipper.")
  var card = desk.card
  card.sew(drawn.sheet, Zip { track, tape: kit.thread })
  if card.sheets.size > desk.card.sheets.size {
    notices.say("There's a new sheet under that zipper.")
  }

  sewn = card.sheets[drawn.sheet].zips.last() else panic("a zipper has just been sewn")
  if sewn.track.turns.size < track.turns.size {
    notices.say("Zippers can't cross or leave the cloth, so that one stops short.")
  }

  desk.change_to(card)
}

fn excuse(refusal: Refusal) -> Text {
  match refusal {
    :no_room => "There's no room for a zipper there. Try some clear cloth."
    :too_many_zippers => "A sheet holds {most_zippers} zippers at most."
    :too_many_marks => "A sheet holds {most_marks} drawings at most."
  }
}

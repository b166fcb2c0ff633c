// The card that the page opens with.
import ../rules/card { Card, Mark, Message, Phrase, Sheet, Zip }
import ../rules/easing { eased }
import ../rules/geometry { Across, Down, Spot }
import ../rules/supplies { Gauge, Patch, Thread }
import ./outline { outline }

pub fn sample_card() -> Card {
  Card {
    sheets: [jacket(), picnic(), night(), lining()],
    message: Message { text: "You are loved, more than you know.", thread: :cherry },
  }
}

fn jacket() -> Sheet {
  sheet = Sheet(0, :denim, marks: [
    words("SOMETHING", :cream, :large, 480, 170),
    words("FOR YOU", :gold, :large, 480, 500),
    patch(:star, :gold, :medium, 98, 100),
    patch(:sparkle, :sky, :small, 865, 220),
    patch(:heart, :rose, :medium, 865, 98),
    patch(:flower, :cream, :medium, 135, 520),
    patch(:flower, :tangerine, :small, 215, 615),
    patch(:balloon, :cherry, :medium, 830, 500),
    line(
      :sky,
      :medium,
      "M 290 590 Q 340 560 385 590 Q 430 620 480 590 Q 530 560 575 590 Q 620 620 670 590",
    ),
  ])
  zipped(sheet, :cherry, "M 76 350 C 330 240 600 420 884 315")
}

fn picnic() -> Sheet {
  sheet = Sheet(1, :gingham, marks: [
    words("KEEP GOING", :ink, :medium, 470, 262),
    patch(:flower, :gold, :medium, 345, 440),
    patch(:cake, :teal, :medium, 490, 450),
    patch(:flower, :violet, :medium, 635, 445),
  ])
  zipped(sheet, :teal, "M 785 375 Q 480 315 175 370")
}

fn night() -> Sheet {
  sheet = Sheet(2, :midnight, marks: [
    words("ONE MORE", :cream, :small, 480, 292),
    patch(:moon, :gold, :medium, 480, 445),
    patch(:cloud, :sky, :small, 385, 430),
    patch(:star, :gold, :small, 580, 428),
  ])
  zipped(sheet, :violet, "M 240 372 Q 480 335 720 375")
}

fn lining() -> Sheet {
  Sheet(3, :linen, marks: [patch(:heart, :rose, :small, 480, 478)])
}

fn zipped(take sheet: Sheet, tape: Thread, path: Str) -> Sheet {
  track = eased(outline(path)[0]) else panic("the stroke is a tap")
  sheet.sew(Zip { track, tape }) catch _ { panic("the sheet has no room") }
  sheet
}

fn line(thread: Thread, gauge: Gauge, path: Str) -> Mark {
  Mark { shape: :line(outline(path)[0].map(Spot.nearest)), thread, gauge }
}

fn words(phrase: Phrase, thread: Thread, gauge: Gauge, x: Across, y: Down) -> Mark {
  Mark { shape: :words(phrase, Spot { x, y }), thread, gauge }
}

fn patch(shape: Patch, thread: Thread, gauge: Gauge, x: Across, y: Down) -> Mark {
  Mark { shape: :patch(shape, Spot { x, y }), thread, gauge }
}

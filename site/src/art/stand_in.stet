// On a card with no message, something else on the bottom sheet stands in as the surprise.
import ../rules/card { Card, Mark }
import ../rules/geometry { Point, Spot, divided, point }
import ./lettering { setting_of }

// Points along the Words on the bottom sheet, or along its drawings if it has no Words.
pub fn stand_in_of(card: Card) -> List<Point> {
  marks = card.bottom_sheet().marks
  has_words = marks.any(is_words)
  marks.filter(mark => is_words(mark) == has_words).flat_map(mark => divided(line_of(mark), 12))
}

fn is_words(mark: Mark) -> Bool { mark.shape is :words(_, _) }

fn line_of(mark: Mark) -> List<Point> {
  match mark.shape {
    :line(spots) => spots.map(Spot.point)
    :patch(_, spot) => [spot.point()]
    :words(phrase, spot) => {
      setting = setting_of(phrase, spot.point(), mark.gauge.letter)
      half = point(setting.width / 2.0, 0.0)
      [setting.center - half, setting.center + half]
    }
  }
}

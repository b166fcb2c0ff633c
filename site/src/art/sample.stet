// The card that the page opens with.
import ../rules/card { Card, Sheet, Zip }
import ../rules/easing { eased }
import ../rules/geometry { point }
import ../rules/supplies { Thread }

pub fn sample_card() -> Card {
  Card {
    sheets: [
      Sheet {
        id: 0,
        cloth: :denim,
        zips: [zip(:cherry, [(80, 370), (270, 290), (480, 330), (690, 370), (880, 290)])],
      },
      Sheet {
        id: 1,
        cloth: :gingham,
        zips: [zip(:teal, [(765, 400), (620, 345), (480, 335), (340, 345), (195, 390)])],
      },
      Sheet { id: 2, cloth: :midnight, zips: [zip(:violet, [(265, 385), (480, 345), (700, 395)])] },
      Sheet { id: 3, cloth: :linen },
    ],
  }
}

fn zip(tape: Thread, corners: [(Int, Int)]) -> Zip {
  track = eased(corners.map(((x, y)) => point(F64(x), F64(y)))) else panic("the stroke is a tap")
  Zip { track, tape }
}

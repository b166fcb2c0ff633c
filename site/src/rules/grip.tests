import ../support/strokes { arc, straight, track_of }
import ./geometry { point }

const first = Slider { sheet: 0, zipper: 0 }

test "a slider is held by its body or its tab, and not through the cloth" {
  pile = Pile([[straight(130.0, 340.0, 830.0, 340.0)], [straight(300.0, 360.0, 600.0, 360.0)]])
  expect slider_near(pile, point(125.0, 330.0), 20.0) == first
  expect slider_near(pile, point(160.0, 385.0), 20.0) == first
  expect slider_near(pile, point(200.0, 340.0), 20.0) is none
  expect slider_near(pile, point(300.0, 360.0), 20.0) is none
}

test "a slider goes to the tooth beside the hand, however far off the track that is" {
  zipper = Pile([[straight(130.0, 340.0, 830.0, 340.0)]]).zipper(first)
  expect tooth_toward(zipper, point(481.0, 600.0)) == 50
  expect tooth_toward(zipper, point(2000.0, 0.0)) == 100
}

test "a slider doesn't jump the gap in a ring" {
  ring = Pile([[track_of(arc(200.0, 0.94))]]).zipper(first)
  expect tooth_toward(ring, ring.seam[ring.last()].at) == 0
}

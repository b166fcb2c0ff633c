import ../support/strokes { straight }
import ./geometry { point }

const outer = Slider { sheet: 0, zipper: 0 }
const inner = Slider { sheet: 1, zipper: 0 }
const innermost = Slider { sheet: 2, zipper: 0 }

// The three zippers have 101, 61 and 41 teeth.
fn nested() -> Pile {
  Pile([
    [straight(130.0, 340.0, 830.0, 340.0)],
    [straight(270.0, 360.0, 690.0, 360.0)],
    [straight(340.0, 370.0, 620.0, 370.0)],
    [],
  ])
}

fn Pile.pulled(edit self, slider: Slider, goal: Int) -> Int {
  _ = @pull(slider, goal)
  @settle()
  @zipper(slider).parted
}

test "zippers within zippers open in order, down to the bottom sheet" {
  var pile = nested()
  middle = point(480.0, 380.0)
  expect (pile.pulled(inner, 60), pile.sheet_at(middle)) == (0, 0)
  expect (pile.pulled(outer, 100), pile.sheet_at(middle)) == (100, 1)
  expect pile.pulled(innermost, 40) == 0
  expect (pile.pulled(inner, 60), pile.sheet_at(middle)) == (60, 2)
  expect (pile.pulled(innermost, 40), pile.sheet_at(middle)) == (40, 3)
}

test "a lower slider stops at the lip of a half-open zipper, and can still come back" {
  var pile = nested()
  _ = pile.pulled(outer, 50)

  // The outer slider is at 480, and its lower lip crosses the inner zipper about 25 before that.
  expect 25 <= pile.pulled(inner, 60) <= 27
  expect pile.pulled(inner, 0) == 0
}

test "an opening two sheets down doesn't help while the top sheet is shut over it" {
  var pile = nested()
  _ = pile.pulled(outer, 100)
  _ = pile.pulled(inner, 60)
  _ = pile.pulled(outer, 0)
  expect not pile.can_pull(innermost) and pile.pulled(innermost, 40) == 0
  expect pile.pulled(inner, 0) == 60
}

test "lifting a sheet off uncovers the next, and puts its own slider out of reach" {
  var pile = nested()
  pile.lift(1)
  expect pile.sliders() == [inner, innermost]
  expect (pile.pulled(inner, 60), pile.pulled(outer, 100)) == (60, 0)
}

test "a change to one sheet leaves the others as they were pulled" {
  var pile = nested()
  _ = pile.pulled(outer, 100)
  _ = pile.pulled(inner, 60)
  pile.lift(3)
  pile.refit([pile.layers[0].tracks, [straight(300.0, 360.0, 600.0, 360.0)]])
  expect (pile.zipper(outer).parted, pile.zipper(inner).parted, pile.lifted) == (100, 0, 1)
}

test "a friend gets the card shut, and can't lift a sheet off or lay one flat" {
  var pile = nested()
  pile.lift(1)
  _ = pile.pulled(inner, 60)
  pile.hand_to(:friend)
  pile.lift(1)
  expect (pile.zipper(inner).parted, pile.pulled(inner, 60), pile.sheets_in_view()) == (0, 0, [0])
  _ = pile.pulled(outer, 100)
  pile.flatten(0)
  expect pile.sheets_in_view() == [0, 1]
}

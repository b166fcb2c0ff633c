import ./geometry { Spot }
import ./strokes { straight }
import ./track { Heading, Turn }

fn outer() -> List<Track> { [straight(130.0, 340.0, 830.0, 340.0)] }

test "a zipper that starts inside the opening above leads to the next sheet" {
  outlook = Outlook([outer(), [straight(270.0, 360.0, 690.0, 360.0)], []])
  expect (outlook.stuck_in(1), outlook.last_sheet()) == (0, 2)
}

test "a zipper that starts under cloth is stuck, even though its middle shows" {
  outlook = Outlook([outer(), [straight(60.0, 400.0, 900.0, 400.0)], []])
  expect (outlook.stuck_in(0), outlook.stuck_in(1), outlook.last_sheet()) == (0, 1, 1)
  expect outlook.can_be_seen(1) and not outlook.can_be_seen(2)
}

test "a sheet with no zipper hides all that's under it" {
  expect Outlook([[], outer(), []]).last_sheet() == 0
}

test "a sheet is found once most of it is uncovered, and not at the first glimpse" {
  outlook = Outlook([outer(), []])
  var pile = Pile([outer(), []]), depths = List<Int>()
  for tooth in [0, 20, 60, 95, 0] {
    _ = pile.pull(Slider { sheet: 0, zipper: 0 }, tooth)
    pile.settle()
    depths.push(outlook.depth_found(pile))
  }

  expect depths == [0, 0, 0, 1, 0]
}

// No card has tracks that cross or that run off it, but laying them mustn't rely on that.
test "any tracks at all can be laid and opened" (shapes: List<(Spot, Heading, Turn, u8)>) {
  tracks = shapes[..min(shapes.size, 3)].map(((start, heading, turn, extra)) => {
    Track { start, heading, turns: List.filled(13 + Int(extra) % 60, turn) }
  })

  for zipper in Outlook([tracks]).opened.layers[0].zippers {
    expect zipper.teeth().all(tooth => tooth.at.is_finite() and tooth.angle.is_finite())
  }
}

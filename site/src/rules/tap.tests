import ./geometry { point }

// The places that are acted on after each move. All are distances to the right of the press, in the
// card's units, and each of those is `scale` of the window's pixels.
fn acted_on(moves: [F64], scale: F64, is_on_slider: Bool, zoom: F64 = 1.0) -> List<List<F64>> {
  var press = Press(point(0.0, 0.0), point(0.0, 0.0), is_on_slider), answers = List<List<F64>>()
  for x in moves {
    answers.push(press.follow(point(x * scale, 0.0), point(x, 0.0), zoom).map(at => at.x))
  }

  answers
}

test "a stroke's start is held back until it has gone past 8 pixels, and then nothing is" {
  expect acted_on([4.0, 16.0, 18.0, 2.0], 0.5, false) == [[], [], [4.0, 16.0, 18.0], [2.0]]
  expect acted_on([4.0, 5.0], 2.0, false) == [[], [4.0, 5.0]]
}

test "a slider is dragged only once the press has gone past 8 pixels and reached 9 units" {
  expect acted_on([4.0, 16.0, 6.0, 18.0], 0.5, true) == [[], [], [], [16.0, 6.0, 18.0]]
  expect acted_on([8.0, 9.0, 2.0], 2.0, true) == [[], [9.0], [2.0]]
}

test "under a pinch, it's the screen's pixels that count" {
  expect acted_on([2.0, 3.0], 1.0, false, zoom: 3.0) == [[], [2.0, 3.0]]
}

import ../support/strokes { nested_from, sewn, straight, through, track_of }
import ./clearance { clear_part }
import ./geometry { Spot, distance_to_line, encloses }
import ./grip { slider_near }
import ./track { Heading, Turn }

fn outer() -> List<Track> { [straight(130.0, 340.0, 830.0, 340.0)] }

test "a zipper that starts inside the opening above leads to the next sheet" {
  outlook = Outlook([outer(), [straight(270.0, 360.0, 690.0, 360.0)], []])
  expect (outlook.stuck_in(1), outlook.last_sheet()) == (0, 2)
}

test "a zipper that starts under cloth is stuck, even though its middle shows" {
  outlook = Outlook([outer(), [straight(60.0, 400.0, 900.0, 400.0)], []])
  expect (outlook.stuck_in(0), outlook.stuck_in(1), outlook.last_sheet()) == (0, 1, 1)
  expect outlook.can_be_seen(1) and not outlook.can_be_seen(2)
}

test "a sheet with no zipper hides all that's under it" {
  expect Outlook([[], outer(), []]).last_sheet() == 0
}

test "a sheet is found once most of it is uncovered, and not at the first glimpse" {
  outlook = Outlook([outer(), []])
  var pile = Pile([outer(), []]), depths = List<Int>()
  for tooth in [0, 20, 60, 95, 0] {
    _ = pile.pull(Slider { sheet: 0, zipper: 0 }, tooth)
    pile.settle()
    depths.push(outlook.depth_found(pile))
  }

  expect depths == [0, 0, 0, 1, 0]
}

// No card has tracks that cross or that run off it, but laying them mustn't rely on that.
test "any tracks at all can be laid and opened" (shapes: List<(Spot, Heading, Turn, u8)>) {
  tracks = shapes[..min(shapes.size, 3)].map(((start, heading, turn, extra)) => {
    Track { start, heading, turns: List.filled(13 + Int(extra) % 60, turn) }
  })

  for zipper in Outlook([tracks]).opened.layers[0].zippers {
    expect zipper.teeth().all(tooth => tooth.at.is_finite() and tooth.angle.is_finite())
  }
}

// This friend takes hold of a sheet's sliders, the last first, and runs them a few teeth a frame
// while the lips swing. They wait for the cloth to come to rest before they go on to the next.
fn opened_by_friend(sheets: [List<Track>]) -> Pile {
  var pile = Pile(sheets)
  pile.hand_to(:friend)
  for sheet, tracks in sheets {
    for zipper in reverse 0..tracks.size {
      slider = Slider { sheet, zipper }
      if slider_near(pile, tracks[zipper].start.point(), 24.0) != slider { continue }
      last = tracks[zipper].turns.size
      for goal in 4..last + 4 by 4 {
        if pile.pull(slider, min(goal, last)) < goal { break }
        pile.sway(0.033)
      }
    }

    while not pile.is_at_rest() { pile.sway(0.033) }
  }

  pile
}

test "what the maker is told is what a friend finds, who pulls each sheet's sliders in turn" (
  first: (u8, u8, u8),
  second: (u8, u8, u8),
  others: List<(u8, u8, u8)>,
) {
  sheets = nested_from([first, second] + others)
  (outlook, pile) = (Outlook(sheets), opened_by_friend(sheets))
  for slider in pile.sliders() {
    expect pile.zipper(slider).parted == outlook.opened.zipper(slider).parted
    expect outlook.is_stuck(slider) == (pile.zipper(slider).parted == 0)
  }

  // This looks through the openings for itself, at the middle of each square of 20.
  openings = pile.layers.map(layer => layer.zippers.map(zipper => zipper.opening()))
  var deepest = 0
  for y in 10..720 by 20 {
    for x in 10..960 by 20 {
      at = point(F64(x), F64(y))
      while openings[deepest..].size > 1
          and openings[..=deepest].all(sheet => sheet.any(opening => encloses(opening, at))) {
        deepest += 1
      }
    }
  }

  expect (outlook.last_sheet(), outlook.depth_found(pile)) == (deepest, deepest)
  for sheet in 0..4 { expect outlook.can_be_seen(sheet) == (sheet <= deepest) }
}

test "those generated cards open to every depth" {
  depths = Set.of(List.filled_by(40, i => {
    bows = List.filled_by(2 + i % 3, j => (u8(i), u8(i * j % 7), u8(i + j)))
    Outlook(nested_from(bows)).last_sheet()
  }))

  expect depths.has(1) and depths.has(2) and depths.has(3)
}

test "even the shortest zipper isn't missed by the grid" (start: Spot, heading: Heading) {
  track = clear_part(Track { start, heading, turns: List.filled(13, 0) }, []) else return
  expect Outlook([[track], []]).can_be_seen(1)
}

// The outlook only tries sliders pulled all the way, so this is how far it can be out. The belly of
// an upright opening moves with the slider. On a longer zipper, the lips by the stop narrow too.
test "a zipper of up to 115 teeth never shows much more part open than wide open" (
  corners: List<(u8, u8)>,
  pull: u8,
) {
  whole = sewn([corners]).first() else return
  track = Track { ..whole, turns: whole.turns[..min(whole.turns.size, 114)] }
  slider = Slider { sheet: 0, zipper: 0 }
  wide = Outlook([[track]]).opened.zipper(slider).opening()
  var pile = Pile([[track]])
  _ = pile.pull(slider, Int(pull) * 37 % track.turns.size)
  pile.settle()
  for at in pile.zipper(slider).opening() {
    expect encloses(wide, at) or distance_to_line(at, wide) < 12.0
  }
}

test "a friend who gets past a hidden slider, by leaving a long zipper part open, finds the message" {
  hook = track_of(through([(100.0, 150.0), (860.0, 150.0), (860.0, 570.0), (100.0, 570.0)]))
  sheets: List<List<Track>> = [[hook], [straight(190.0, 240.0, 500.0, 240.0)], []]
  (outlook, long, hidden) =
    (Outlook(sheets), Slider { sheet: 0, zipper: 0 }, Slider { sheet: 1, zipper: 0 })
  expect outlook.is_stuck(hidden) and outlook.last_sheet() == 1
  var pile = Pile(sheets)
  _ = pile.pull(long, 113)
  pile.settle()
  expect outlook.depth_found(pile) < 2 and pile.pull(hidden, 44) == 44
  pile.settle()
  expect outlook.depth_found(pile) == 2
}

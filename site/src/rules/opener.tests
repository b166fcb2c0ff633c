import ../support/strokes { nested_from, straight }
import ./outlook { Outlook }
import ./track { Track }

const frame = 20

// Its zippers have 101, 101 and 61 teeth, and the first is lower on the card than the second.
fn two_over_one() -> Pile {
  Pile([
    [straight(130.0, 520.0, 830.0, 520.0), straight(130.0, 180.0, 830.0, 180.0)],
    [straight(270.0, 530.0, 690.0, 530.0)],
    [],
  ])
}

fn teeth_parted(pile: Pile) -> List<Int> {
  pile.sliders().map(slider => pile.zipper(slider).parted)
}

// A slider's turn in a run, and how many milliseconds were spent waiting for it.
data Turn { slider: Slider, from: Int, to: Int, waited: Int }

// Plays a whole run while the cloth swings, and watches the pile to see what it does.
fn run_on(edit pile: Pile, teeth: Int = 2, swing: F64 = 0.02) -> List<Turn> {
  var opener = Opener(), turns = List<Turn>(), waited = 0
  opener.start(pile)
  while opener.is_running {
    before = teeth_parted(pile)
    gone = opener.step(edit pile, frame, teeth)
    pile.sway(swing)
    after = teeth_parted(pile)
    expect after.sum() - before.sum() == gone and gone <= teeth and waited <= 1000
    if gone == 0 { waited += frame }
    for i, slider in pile.sliders() {
      if after[i] == before[i] { continue }
      expect after[i] - before[i] == gone
      if turns.last()?.slider == slider and waited == 0 {
        turns[turns.size - 1].to = after[i]
      } else {
        turns.push(Turn { slider, from: before[i], to: after[i], waited })
      }

      waited = 0
    }
  }

  expect waited == 0 and next_to_open(pile) is none
  turns
}

fn turn(sheet: Int, zipper: Int, from: Int, to: Int, waited: Int) -> Turn {
  Turn { slider: Slider { sheet, zipper }, from, to, waited }
}

test "sliders open from the top and in the order they were sewn, with a second between sheets" {
  var pile = two_over_one()
  expect run_on(edit pile, teeth: each(1, 9, 400), swing: each(0.0, 0.02))
    == [turn(0, 0, 0, 100, 0), turn(0, 1, 0, 100, 260), turn(1, 0, 0, 60, 1000)]
}

test "a part-open slider goes on from there, and an open one is passed over" {
  var pile = two_over_one()
  _ = pile.pull(Slider { sheet: 0, zipper: 0 }, 100)
  _ = pile.pull(Slider { sheet: 0, zipper: 1 }, 37)
  expect run_on(edit pile) == [turn(0, 1, 37, 100, 0), turn(1, 0, 0, 60, 1000)]
  expect run_on(edit pile).is_empty()
}

test "a run waits at its start just if the lips above have yet to fall" {
  var pile = two_over_one()
  for zipper in 0..2 { _ = pile.pull(Slider { sheet: 0, zipper }, 100) }
  has_fallen = each(true, false)
  if has_fallen { pile.settle() }
  expect pile.can_pull(Slider { sheet: 1, zipper: 0 }) == has_fallen
  expect run_on(edit pile) == [turn(1, 0, 0, 60, if has_fallen { 0 } else { 1000 })]
}

test "a covered slider is passed over, and one that meets the cloth above stops there" {
  var pile = Pile([
    [straight(130.0, 340.0, 830.0, 340.0)],
    [straight(200.0, 660.0, 760.0, 660.0), straight(340.0, 360.0, 900.0, 360.0)],
    [straight(420.0, 370.0, 630.0, 370.0)],
  ])
  [_, stopped, last] = run_on(edit pile)[..] else panic("three sliders can move")
  expect stopped.slider == Slider { sheet: 1, zipper: 1 } and 60 < stopped.to < 70
  expect last == turn(2, 0, 0, 30, 1000)
}

test "there's nothing to open on a card with no zippers, or none in its top sheet" {
  var pile = Pile([[], each(List<Track>(), [straight(130.0, 340.0, 830.0, 340.0)])])
  expect run_on(edit pile).is_empty()
}

test "a run that's stopped moves nothing more" {
  var pile = two_over_one(), opener = Opener()
  opener.start(pile)
  for _ in 0..each(0, 3, 14, 40) { _ = opener.step(edit pile, frame, 9) }
  opener.stop()
  before = teeth_parted(pile)
  for _ in 0..100 { expect opener.step(edit pile, frame, 9) == 0 }
  expect teeth_parted(pile) == before
}

test "however a friend has left a card, a run opens all that its maker was told would open" (
  first: (u8, u8, u8),
  others: List<(u8, u8, u8)>,
  pulls: List<(u8, u8)>,
) {
  set_time_limit(2m)
  sheets = nested_from([first] + others)
  var pile = Pile(sheets)
  sliders = pile.sliders()
  for (choice, tooth) in pulls {
    slider = sliders.get(Int(choice) % max(sliders.size, 1)) else continue
    _ = pile.pull(slider, Int(tooth) * 37 % pile.zipper(slider).seam.size)
    pile.sway(0.033)
  }

  turns = run_on(edit pile, teeth: 9)
  for i in 1..turns.size {
    (earlier, later) = (turns[i - 1].slider, turns[i].slider)
    expect (earlier.sheet, earlier.zipper) < (later.sheet, later.zipper)
  }

  // Swinging lips can let a friend get a little further.
  for i, most in teeth_parted(Outlook(sheets).opened) {
    expect teeth_parted(pile)[i] == most or (teeth_parted(pile)[i] > most and not pulls.is_empty())
  }
}

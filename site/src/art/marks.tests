import unicode
import ../rules/card { Shape }
import ../rules/supplies { Gauge, Patch }

// The left, top, right and bottom of a mark, to the nearest unit. The first figure is its shadow.
fn bounds(shape: Shape, gauge: Gauge) -> [F64; 4] {
  :drawn(figures) = look_of(Mark { shape, thread: :ink, gauge }) else panic("it's typed")
  points = figures[1].lines.flat_map(line => line)
  (xs, ys) = (points.map(at => at.x.round()), points.map(at => at.y.round()))
  [xs.min() else 0.0, ys.min() else 0.0, xs.max() else 0.0, ys.max() else 0.0]
}

const middle = Spot { x: 480, y: 360 }

test "words are centered where they're put, in capitals" {
  // H is 6.6 wide, I is 3.4 and the gap is 3.2. At 4.4 times that size, they come to 58.
  expect bounds(:words(each("HI", "hi"), middle), :medium) == [451.0, 338.0, 509.0, 382.0]
}

test "words are moved and shrunk to stay on the card" {
  expect bounds(:words("HI", Spot { x: 0, y: 360 }), :medium) == [40.0, 338.0, 98.0, 382.0]
  long = bounds(:words("MANY HAPPY RETURNS OF THE DAY", Spot { x: 900, y: 360 }), :large)
  expect (long[0], long[2]) == (40.0, 920.0) and long[3] - long[1] < 45.0
}

test "every letter, digit and common stop is embroidered, and anything else is typed" {
  everything = "ABCDEFGHIJKLMNOPQRSTUVWXYZ 0123456789.,:!?'’-+&()"
  expect look_of(Mark { shape: :words(everything, middle), thread: :ink, gauge: :small })
    is :drawn(_)
  expect look_of(Mark { shape: :words("Noël 🎄", middle), thread: :ink, gauge: :small })
    is :typed("Noël 🎄", _)
}

test "every patch is about as big as its gauge says" {
  [left, top, right, bottom] = bounds(:patch(each(Patch.all), middle), :medium)
  expect 80.0 < max(right - left, bottom - top) < 106.0 and left < 480.0 < right
}

test "any mark can be drawn" (mark: Mark) {
  if look_of(mark) is :drawn(figures) {
    expect figures.all(figure => figure.lines.all(line => line.all(at => at.is_finite())))
  }
}

fn look_of_words(phrase: Text) -> Look {
  look_of(Mark { shape: :words(phrase, middle), thread: :ink, gauge: :medium })
}

test "each accented letter has a look of its own, in either case, however it's typed" {
  var looks = List<Look>()
  for capital in unicode.graphemes("ACEINOUYÀÁÂÃÄÅÇÈÉÊËÌÍÎÏÑÒÓÔÕÖØÙÚÛÜÝ") {
    look = look_of_words(capital)
    expect look is :drawn(_) and not looks.has(look)
    for other in [
      unicode.lower(capital),
      unicode.nfd(capital),
      unicode.nfd(unicode.lower(capital)),
    ] {
      expect look_of_words(other) == look
    }

    looks.push(look)
  }
}

test "everyday punctuation is embroidered, and each has a look of its own" {
  var looks = List<Look>()
  for sign in unicode.graphemes(`.,:’-"“”‘;…–—/%`) {
    look = look_of_words("A{sign}")
    expect look is :drawn(_) and not looks.has(look)
    looks.push(look)
  }
}

test "an accent leaves its letter where it was" {
  // E is 25.5 wide. Its dots are 11.4 above it.
  expect bounds(:words("E", middle), :medium) == [467.0, 338.0, 493.0, 382.0]
  expect bounds(:words("ë", middle), :medium) == [467.0, 327.0, 493.0, 382.0]
}

test "other letters are still typed, even if their capitals or their parts are in the alphabet" {
  expect look_of_words(each("ß", "ı", "ÿ", "Ẽ", "æ", "÷", "N\u{301}", "e\u{301}\u{301}"))
    is :typed(_, _)
}

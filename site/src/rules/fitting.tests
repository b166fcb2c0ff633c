import ../support/strokes { through }
import ./geometry { Point }
import ./pile { Pile }

// Each letter and space is a square, and lines touch.
fn squares(text: Str) -> Measures {
  var characters = List<Character>(), left = 0, breaks = 0
  for line in text.split('\n') {
    for word in line.words() {
      for i in 0..word.size {
        splits = if i == 0 { 0 } else { 100 * word.size }
        characters.push(Character { left, right: left + 100, breaks, splits })
        (left, breaks) = (left + 100, 0)
      }

      left += 100
    }

    breaks += 1
  }

  Measures { characters, depth: 100 }
}

fn oblong(left: F64, top: F64, right: F64, bottom: F64) -> List<Point> {
  through([(left, top), (right, top), (right, bottom), (left, bottom), (left, top)])
}

// A room of just this size, with its top left corner at (100, 100).
fn hole(width: Int, height: Int, inside: [List<Point>] = []) -> Room {
  frame =
    oblong(0.0, 0.0, 960.0, 720.0) + oblong(92.0, 91.0, 108.0 + F64(width), 109.0 + F64(height))
  Room(Pile([[]]), inside + [frame])
}

fn lines_of(text: Str, block: Block) -> List<Text> {
  letters = text.words().list().join("")
  block.lines.map(line => Text(letters[line.from..line.to]))
}

fn set_in(room: Room, text: Str) -> (Text, Int, Bool) {
  block = fitted(squares(text), room)
  (lines_of(text, block).join("/"), block.height, block.fits)
}

test "letters are as tall as will fit, from 70 down to 16" {
  expect set_in(hole(700, 500), "ab cd") == ("abcd", 70, true)
  expect set_in(hole(200, 40), "ab cd") == ("abcd", 40, true)
  expect set_in(hole(200, 100), "ab cd") == ("ab/cd", 50, true)
  expect set_in(hole(80, 16), "ab cd") == ("abcd", 16, true)
  expect set_in(hole(79, 16), "ab cd") == ("abcd", 16, false)
}

test "the maker's line breaks are kept, and so are blank lines" {
  block = fitted(squares("a\nb\n\nc"), hole(700, 160))
  expect block.height == 40 and block.lines.map(line => line.row) == [50, 70, 110]
}

test "a word is split only if nothing else fits, and then just the longest" {
  expect set_in(hole(96, 400), "abcdef gh") == ("abcdef/gh", 16, true)
  expect set_in(hole(95, 400), "abcdef ghij") == ("abcd/ef/ghij", 23, true)
}

test "a block that has room to spare goes in the middle of the wider side" {
  post = oblong(300.0, 0.0, 310.0, 720.0)
  [line] =
    fitted(squares("a"), hole(700, 270, inside: [post])).lines[..] else panic("it's one line")
  expect line.row == 100 and line.span == Span { left: 318, right: 800 }
}

test "lines go round an obstacle, but don't jump over one" {
  (nib, bar) = (oblong(168.0, 129.0, 400.0, 131.0), oblong(0.0, 129.0, 400.0, 131.0))
  expect set_in(hole(120, 60, inside: [nib]), "abcdef ghi jklmno")
    == ("abcdef/ghi/jklmno", 20, true)
  expect not set_in(hole(120, 60, inside: [bar]), "abcdef jklmno").2
}

test "a message that doesn't fit stays on the card, even as one long word" {
  block = fitted(squares("w".repeat(300)), hole(20, 20))
  expect not block.fits and block.lines.size == 6
  expect block.lines.all(line => 24 <= line.span.left and line.span.right <= 936)
}

// How many lines these words take, if a line holds this many squares.
fn lines_needed(lengths: [Int], squares_in_line: Int) -> Int? {
  var count = 0, left = 0
  for length in lengths {
    if length > squares_in_line { return none }
    if length < left {
      left -= length + 1
    } else {
      (count, left) = (count + 1, squares_in_line - length)
    }
  }

  count
}

test "in an oblong, the height is the one that counting squares gives" (
  first: u8,
  others: List<u8>,
  across: u8,
  down: u8,
) {
  set_time_limit(2m)
  lengths = ([first] + others[..min(others.size, 20)]).map(n => 1 + Int(n) % 9)
  (width, height) = (20 + Int(across) * 37 % 400, 16 + 2 * (Int(down) * 23 % 100))
  text = lengths.map(length => "x".repeat(length)).join(" ")
  block = fitted(squares(text), hole(width, height))
  expect lines_of(text, block).join("").size == lengths.sum()
  for size in reverse 16..=70 {
    if lines_needed(lengths, width / size) is some(count) and count * (size + size % 2) <= height {
      expect (block.height, block.lines.size, block.fits) == (size, count, true)
      return
    }
  }

  expect not block.fits or block.lines.any(line => squares(text).characters[line.from].splits > 0)
}

// Tells embroidered letters by their shapes, for the tests of a line's order.
import test_tabs { BrowserTab, css }
import unicode
import ../art/alphabet { letter_for, letter_height, thread_width }
import ../rules/geometry { Point, distance, point }
import ./reading { attribute_of, place_of, points_in }

// Some text on the cloth, and how far across the card it is.
pub data Seen { x: F64, text: Text }

pub fn from_the_left(seen: [Seen]) -> Text {
  seen.sorted_by(it => it.x).map(it => it.text).join("")
}

// This goes by the first line of each character, and knows only those that the tests use.
pub fn letters_in(lines: [List<Point>], height: F64) -> List<Seen> {
  letters = unicode.graphemes("0123456789-–,:!%()ACDMNORSTVIEL")
    .list()
    .map(character => (Text(character), letter_for(character) else panic("it's in the alphabet")))
  var seen = List<Seen>(), next = 0
  while next < lines.size {
    line = lines[next].map(at => at * (letter_height / height))
    (text, letter) =
      letters.min_by(((_, strokes)) => unlikeness(strokes[0], line)) else panic("there are letters")
    seen.push(Seen { x: lines[next][0].x, text })
    next += letter.size
  }

  seen
}

fn unlikeness(a: [Point], b: [Point]) -> F64 {
  (marks, others) = (landmarks(a), landmarks(b))
  [0, 1, 2].sum(i => distance(marks[i], others[i]))
}

// A line's end and the corners of the box round it, from its start.
fn landmarks(line: [Point]) -> [Point; 3] {
  (xs, ys) = (line.map(at => at.x).sorted(), line.map(at => at.y).sorted())
  last = line.size - 1
  [line[last] - line[0], point(xs[0], ys[0]) - line[0], point(xs[last], ys[last]) - line[0]]
}

// A line of a message in rose, from the left and without its spaces. Each piece of type is a #.
pub fn line_from_the_left(tab: BrowserTab, line: Int) -> Text {
  var seen = List<Seen>()
  parts = ".sheet .line:nth-child({line}) > "
  for i in 1..=tab.count(css("{parts}*")) {
    part = "{parts}:nth-child({i})"
    if tab.count(css("{part}.typed")) == 1 {
      seen.push(Seen { x: place_of(tab, part).x, text: "#" })
    } else if attribute_of(tab, part, "stroke") == "#f59bb4" {
      width = attribute_of(tab, part, "stroke-width").to_float() else panic("it's no number")
      lines = attribute_of(tab, part, "d").split('M').list()[1..].map(points_in)
      seen += letters_in(lines, width / thread_width)
    }
  }

  from_the_left(seen)
}

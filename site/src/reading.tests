// Reads what the page has drawn back into numbers, for the page tests.
import test_tabs { BrowserTab, css }
import unicode
import ./art/lettering { letter_for, letter_height, thread_width }
import ./rules/geometry { Point, distance, point }

pub fn attribute_of(tab: BrowserTab, selector: Str, name: Str) -> Text {
  tab.attribute(css(selector), name) else panic("{selector} has no {name}")
}

// The pairs of numbers in a path or a transform.
pub fn points_in(text: Str) -> List<Point> {
  var spaced = ""
  for c in text.chars {
    spaced.push_char(if c is '0'..='9' | '.' | '-' { c } else { ' ' })
  }

  numbers = spaced.words().list().filter_map(word => word.to_float())
  List.filled_by(numbers.size / 2, i => point(numbers[2 * i], numbers[2 * i + 1]))
}

pub fn place_of(tab: BrowserTab, selector: Str) -> Point {
  points_in(attribute_of(tab, selector, "transform"))[0]
}

// The teeth of the only zipper in a sheet, which is counted from 1.
pub fn teeth_of(tab: BrowserTab, sheet: Int) -> List<Point> {
  count = tab.count(css(".sheet-{sheet} .tooth"))
  List.filled_by(count, i => place_of(tab, ".sheet-{sheet} .tooth:nth-child({i + 1})"))
}

pub fn slider_of(tab: BrowserTab, sheet: Int) -> Point {
  place_of(tab, ".sheet-{sheet} .runner-body")
}

// The outline that's cut out of a sheet that has one zipper.
pub fn opening_of(tab: BrowserTab, sheet: Int) -> List<Point> {
  points_in(attribute_of(tab, ".sheet-{sheet} .cut", "d").cut('Z').1 else "")
}

pub fn percent_open(tab: BrowserTab, sheet: Int) -> Int {
  attribute_of(tab, ".sheet-{sheet} .runner", "aria-valuenow").to_int() else panic("it's no number")
}

// Every slider that's drawn, from the top sheet down.
pub fn percents_open(tab: BrowserTab) -> List<Int> {
  var percents = List<Int>()
  for sheet in 1..=sheets_drawn(tab) {
    for zipper in 1..=zippers_in(tab, sheet) {
      slider = "[aria-label='Zipper {zipper} in sheet {sheet}']"
      percents.push(
        attribute_of(tab, slider, "aria-valuenow").to_int() else panic("it's no number")
      )
    }
  }

  percents
}

pub fn sheets_drawn(tab: BrowserTab) -> Int { tab.count(css(".sheet")) }

// These two need the sheet to be in view.
pub fn zippers_in(tab: BrowserTab, sheet: Int) -> Int { tab.count(css(".sheet-{sheet} .runner")) }

pub fn marks_on(tab: BrowserTab, sheet: Int) -> Int { tab.count(css(".sheet-{sheet} .mark")) }

pub fn words_on(tab: BrowserTab, sheet: Int) -> List<Text> {
  var phrases = List<Text>()
  for i in 0..marks_on(tab, sheet) {
    if tab.attribute(css(".sheet-{sheet} .mark:nth-of-type({i + 2})"), "aria-label")
        is some(phrase) {
      phrases.push(phrase)
    }
  }

  phrases
}

pub fn message_lines(tab: BrowserTab, sheet: Int) -> List<Text> {
  List.filled_by(tab.count(css(".sheet-{sheet} .line")), i => {
    attribute_of(tab, ".sheet-{sheet} .line:nth-child({i + 1})", "data-text")
  })
}

// The points of the first embroidery on each line of the message. Its first path is a shadow.
pub fn message_stitches(tab: BrowserTab) -> List<Point> {
  var points = List<Point>()
  for line in 1..=tab.count(css(".sheet .line")) {
    points += points_in(
      attribute_of(tab, ".sheet .line:nth-child({line}) path:nth-of-type(2)", "d")
    )
  }

  points
}

// Some text on the cloth, and how far across the card it is.
pub data Seen { x: F64, text: Text }

pub fn from_the_left(seen: [Seen]) -> Text {
  seen.sorted_by(it => it.x).map(it => it.text).join("")
}

// Tells embroidered characters by the shape of their first lines. It knows only those that the
// tests of a line's order use.
pub fn letters_in(lines: [List<Point>], height: F64) -> List<Seen> {
  letters = unicode.graphemes("0123456789-–,:!%()ACDMNORSTVIEL")
    .list()
    .map(character => (Text(character), letter_for(character) else panic("it's in the alphabet")))
  var seen = List<Seen>(), next = 0
  while next < lines.size {
    line = lines[next].map(at => at * (letter_height / height))
    (text, letter) =
      letters.min_by(((_, strokes)) => unlikeness(strokes[0], line)) else panic("there are letters")
    seen.push(Seen { x: lines[next][0].x, text })
    next += letter.size
  }

  seen
}

fn unlikeness(a: [Point], b: [Point]) -> F64 {
  (marks, others) = (landmarks(a), landmarks(b))
  [0, 1, 2].sum(i => distance(marks[i], others[i]))
}

// A line's end and the corners of the box round it, from its start.
fn landmarks(line: [Point]) -> [Point; 3] {
  (xs, ys) = (line.map(at => at.x).sorted(), line.map(at => at.y).sorted())
  last = line.size - 1
  [line[last] - line[0], point(xs[0], ys[0]) - line[0], point(xs[last], ys[last]) - line[0]]
}

// A line of a message in rose, from the left and without its spaces. Each piece of type is a #.
pub fn line_from_the_left(tab: BrowserTab, line: Int) -> Text {
  var seen = List<Seen>()
  parts = ".sheet .line:nth-child({line}) > "
  for i in 1..=tab.count(css("{parts}*")) {
    part = "{parts}:nth-child({i})"
    if tab.count(css("{part}.typed")) == 1 {
      seen.push(Seen { x: place_of(tab, part).x, text: "#" })
    } else if attribute_of(tab, part, "stroke") == "#f59bb4" {
      width = attribute_of(tab, part, "stroke-width").to_float() else panic("it's no number")
      lines = attribute_of(tab, part, "d").split('M').list()[1..].map(points_in)
      seen += letters_in(lines, width / thread_width)
    }
  }

  from_the_left(seen)
}

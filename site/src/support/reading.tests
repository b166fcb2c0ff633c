// Reads what the page has drawn back into numbers, for the page tests.
import test_tabs { BrowserTab, css }
import ../rules/geometry { Point, point }

pub fn attribute_of(tab: BrowserTab, selector: Str, name: Str) -> Text {
  tab.attribute(css(selector), name) else panic("{selector} has no {name}")
}

// All the text that's under the card.
pub fn hint(tab: BrowserTab) -> Text { tab.texts(css(".hint, .transcript")).join(" ") }

// What the list says of each sheet.
pub fn captions(tab: BrowserTab) -> List<Text> { tab.texts(css(".sheet-row small")) }

// The pairs of numbers in a path or a transform.
pub fn points_in(text: Str) -> List<Point> {
  var spaced = ""
  for c in text.chars {
    spaced.push_char(if c is '0'..='9' | '.' | '-' { c } else { ' ' })
  }

  numbers = spaced.words().list().filter_map(word => word.to_float())
  List.filled_by(numbers.size / 2, i => point(numbers[2 * i], numbers[2 * i + 1]))
}

pub fn place_of(tab: BrowserTab, selector: Str) -> Point {
  points_in(attribute_of(tab, selector, "transform"))[0]
}

// An attribute of the first yarn, patch or embroidery in a mark or a line. This skips its shadow,
// which is drawn before it.
pub fn stitching_of(tab: BrowserTab, selector: Str, name: Str) -> Text {
  attribute_of(tab, "{selector} path:nth-of-type(2)", name)
}

pub fn stitches_in(tab: BrowserTab, selector: Str) -> List<Point> {
  points_in(stitching_of(tab, selector, "d"))
}

// The teeth of the only zipper in a sheet, which is counted from 1.
pub fn teeth_of(tab: BrowserTab, sheet: Int) -> List<Point> {
  count = tab.count(css(".sheet-{sheet} .tooth"))
  List.filled_by(count, i => place_of(tab, ".sheet-{sheet} .tooth:nth-child({i + 1})"))
}

pub fn slider_of(tab: BrowserTab, sheet: Int) -> Point {
  place_of(tab, ".sheet-{sheet} .runner-body")
}

// The outline that's cut out of a sheet that has one zipper.
pub fn opening_of(tab: BrowserTab, sheet: Int) -> List<Point> {
  points_in(attribute_of(tab, ".sheet-{sheet} .cut", "d").cut('Z').1 else "")
}

pub fn percent_open(tab: BrowserTab, sheet: Int) -> Int {
  attribute_of(tab, ".sheet-{sheet} .runner", "aria-valuenow").to_int() else panic("it's no number")
}

// Every slider that's drawn, from the top sheet down.
pub fn percents_open(tab: BrowserTab) -> List<Int> {
  var percents = List<Int>()
  for sheet in 1..=sheets_drawn(tab) {
    for zipper in 1..=zippers_in(tab, sheet) {
      slider = "[aria-label='Zipper {zipper} in sheet {sheet}']"
      percents.push(
        attribute_of(tab, slider, "aria-valuenow").to_int() else panic("it's no number")
      )
    }
  }

  percents
}

pub fn sheets_drawn(tab: BrowserTab) -> Int { tab.count(css(".sheet")) }

// These two need the sheet to be in view.
pub fn zippers_in(tab: BrowserTab, sheet: Int) -> Int { tab.count(css(".sheet-{sheet} .runner")) }

pub fn marks_on(tab: BrowserTab, sheet: Int) -> Int { tab.count(css(".sheet-{sheet} .mark")) }

pub fn words_on(tab: BrowserTab, sheet: Int) -> List<Text> {
  var phrases = List<Text>()
  for i in 0..marks_on(tab, sheet) {
    if tab.attribute(css(".sheet-{sheet} .mark:nth-of-type({i + 2})"), "aria-label")
        is some(phrase) {
      phrases.push(phrase)
    }
  }

  phrases
}

pub fn message_lines(tab: BrowserTab, sheet: Int) -> List<Text> {
  List.filled_by(tab.count(css(".sheet-{sheet} .line")), i => {
    attribute_of(tab, ".sheet-{sheet} .line:nth-child({i + 1})", "data-text")
  })
}

// The points of the first embroidery on each line of the message.
pub fn message_stitches(tab: BrowserTab) -> List<Point> {
  var points = List<Point>()
  for line in 1..=tab.count(css(".sheet .line")) {
    points += stitches_in(tab, ".sheet .line:nth-child({line})")
  }

  points
}

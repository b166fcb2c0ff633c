// A card's message as it lies on the cloth. Nothing here asks the browser, so every screen agrees.
import unicode
import ../rules/chart { row_height }
import ../rules/fitting { Character, Line, Measures, fitted }
import ../rules/geometry { Point, divided, point }
import ../rules/room { Room }
import ../rules/supplies { Thread }
import ./alphabet { letter_for, letter_gap, letter_height, space_width, width_of }
import ./direction { Flow, flows_of, has_letter, turned }
import ./lettering { Setting }
import ./marks { Look, look_of_phrase }
import ./type_widths { width_in_message }

// These are in the alphabet's own units.
const half_stroke = 0.9
const half_type_height = 7.8
const line_gap = 0.5
const closest_lines = 13.7

// Words that follow each other on a line, and are typed or embroidered in one piece. `text` is as
// it's read, and `shown` as it's handed to the needle or the browser.
pub data Run { text: Text, shown: Text, is_typed: Bool, setting: Setting }

// Each line's runs are in the order that they're read in.
pub data Writing { lines: List<List<Run>>, fits: Bool }

// One character, and how it's written.
data Sign { text: Text, is_typed: Bool, flow: Flow, place: Character }

pub fn written(text: Str, room: Room) -> Writing {
  require not unicode.trim(text).is_empty()

  signs = signs_of(text)
  (top, bottom) = reach_of(signs)
  depth = hundredths(max(bottom - top + line_gap, closest_lines))
  block = fitted(Measures { characters: signs.map(sign => sign.place), depth }, room)

  // From the top of a line to the middle of its capitals, in heights.
  drop = F64(depth) / 200.0 + (letter_height - top - bottom) / (2.0 * letter_height)
  Writing {
    lines: block.lines.map(
      line => runs_of(signs[line.from..line.to], line, F64(block.height), drop)
    ),
    fits: block.fits,
  }
}

fn hundredths(length: F64) -> Int { (length * 100.0 / letter_height).round().to_int_clamped() }

fn signs_of(text: Str) -> List<Sign> {
  var signs = List<Sign>(), pen = 0.0, breaks = 0
  for paragraph in unicode.split_where(text, c => c is '\n' | '\u{2028}' | '\u{2029}') {
    words = unicode.words(paragraph)
    for position, flow in flows_of(words) {
      word = words[position]
      characters = unicode.graphemes(word).list()
      letters = characters.filter_map(character => letter_for(character))
      is_typed = letters.size < characters.size
      widths = if is_typed {
        characters.map(width_in_message)
      } else {
        letters.map(letter => width_of(letter))
      }

      gap = if is_typed { 0.0 } else { letter_gap }
      word_width = hundredths(widths.sum() + gap * F64(widths.size - 1))
      for i, character in characters {
        place = Character {
          left: hundredths(pen - half_stroke),
          right: hundredths(pen + widths[i] + half_stroke),
          breaks,
          splits: if i == 0 { 0 } else { word_width },
        }

        signs.push(Sign { text: character, is_typed, flow, place })
        pen += widths[i] + gap
        breaks = 0
      }

      pen += space_width + 2.0 * letter_gap - gap
    }

    breaks += 1
  }

  signs
}

// The highest and the lowest that any of these goes, down from the top of a capital.
fn reach_of(signs: [Sign]) -> (F64, F64) {
  var top = 0.0, bottom = letter_height
  for sign in signs {
    if sign.is_typed {
      top = min(top, letter_height / 2.0 - half_type_height)
      bottom = max(bottom, letter_height / 2.0 + half_type_height)
      continue
    }

    for line in letter_for(sign.text) else panic("it would have been typed") {
      for at in line {
        (top, bottom) = (min(top, at.y - half_stroke), max(bottom, at.y + half_stroke))
      }
    }
  }

  (top, bottom)
}

fn runs_of(signs: [Sign], line: Line, height: F64, drop: F64) -> List<Run> {
  center =
    point(F64(line.span.left + line.span.right) / 2.0, F64(line.row * row_height) + drop * height)
  scale = height / 100.0
  onward = point(if signs[0].flow == :from_left { scale } else { -scale }, 0.0)
  var runs = List<Run>(), from = 0
  for to in 1..=signs.size {
    if to < signs.size and goes_on(signs[from..to], signs[to]) { continue }
    setting = Setting {
      center: center + onward * (place_of(signs, from, to) - middle_of(signs)),
      width: scale * F64(signs[to - 1].place.right - signs[from].place.left),
      height,
    }

    text = text_of(signs[from..to])
    shown = if is_lone_word(signs[from..to]) { turned(text) } else { text }
    runs.push(Run { text, shown, is_typed: signs[from].is_typed, setting })
    from = to
  }

  runs
}

// Typed words that follow each other make one run, so that the browser can put them in order.
fn goes_on(run: [Sign], next: Sign) -> Bool {
  next.is_typed == run[0].is_typed
    and next.flow == run[0].flow
    and (next.place.splits > 0 or not is_lone_word(run))
}

// Stitches go from the left, and so does type that has no Hebrew or Arabic letter. So for such
// words to follow from the right, each has to be a run.
fn is_lone_word(run: [Sign]) -> Bool {
  run[0].flow == :from_right and not run.any(sign => has_letter(sign.text))
}

// How far along its line a run's middle is. The runs of an inset go backward within it.
fn place_of(signs: [Sign], from: Int, to: Int) -> F64 {
  middle = middle_of(signs[from..to])
  if signs[from].flow != :inset { return middle }
  var first = from, end = to
  while first > 0 and signs[first - 1].flow == :inset { first -= 1 }
  while end < signs.size and signs[end].flow == :inset { end += 1 }
  2.0 * middle_of(signs[first..end]) - middle
}

fn middle_of(signs: [Sign]) -> F64 {
  F64(signs[0].place.left + signs[signs.size - 1].place.right) / 2.0
}

fn text_of(signs: [Sign]) -> Text {
  var text = ""
  for i, sign in signs {
    if i > 0 and sign.place.splits == 0 { text.add(" ") }
    text.add(sign.text)
  }

  text
}

pub fn Run.look(self, thread: Thread) -> Look {
  if @is_typed { :typed(@shown, @setting) } else { look_of_phrase(@shown, @setting, thread) }
}

// Points along the top and the foot of each line, about one letter apart.
pub fn Writing.points(self) -> List<Point> {
  @lines.flat_map(runs => runs.flat_map(run => [-0.5, 0.5].flat_map(side => {
    middle = run.setting.center + point(0.0, side * run.setting.height)
    half = point(run.setting.width / 2.0, 0.0)
    divided([middle - half, middle + half], unicode.grapheme_count(run.text))
  })))
}

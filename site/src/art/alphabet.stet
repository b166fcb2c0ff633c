// An embroidered alphabet. Its letters are lines, so a zipper can bend them and cut through them.
import unicode
import ../rules/geometry { Point, point }
import ./outline { outline }

// These are in the alphabet's own units.
pub const letter_height = 10.0
pub const letter_gap = 3.2
pub const space_width = 3.0

// As a part of a letter's height.
pub const thread_width = 0.17

// A phrase's lines and its width, or none if the alphabet lacks any of its characters.
pub fn embroidered(phrase: Str) -> (List<List<Point>>, F64)? {
  var lines = List<List<Point>>(), left = 0.0
  for character in unicode.graphemes(phrase) {
    letter = try letter_for(character)
    for line in letter { lines.push(line.map(at => at + point(left, 0.0))) }
    left += width_of(letter) + letter_gap
  }

  (lines, max(left - letter_gap, 0.0))
}

pub fn width_of(letter: [List<Point>]) -> F64 {
  letter.flat_map(line => line.map(at => at.x)).max() else space_width
}

pub fn letter_for(character: Str) -> List<List<Point>>? {
  match (spellings.get(character) else character.upper_ascii()).chars.list()[..] {
    [plain] => outline(try glyph(plain))
    [plain, mark] if spellings.has(character) => {
      letter = outline(try glyph(plain))
      middle = point(width_of(letter) / 2.0, 0.0)
      letter + outline(try accent(mark)).map(line => line.map(at => at + middle))
    }
    else => none
  }
}

// Each way to type an accented letter, with the capital and the accent that it's made of.
const spellings: Map<Text, Text> = spellings_of("ÀÁÂÃÄÅÇÈÉÊËÌÍÎÏÑÒÓÔÕÖØÙÚÛÜÝ")

fn spellings_of(capitals: Str) -> Map<Text, Text> {
  var found = Map<Text, Text>()
  for capital in unicode.graphemes(capitals) {
    // Unicode doesn't take Ø apart.
    parts = unicode.nfd(capital.replace("Ø", "O\u{338}"))
    for letter in [Text(capital), unicode.lower(capital)] {
      found[letter] = parts
      found[unicode.nfd(letter)] = parts
    }
  }

  found
}

pub fn is_accent(character: Char) -> Bool { accent(character) is not none }

// These are drawn from the middle of a letter's top. None is wider than a letter that it goes on.
table accent(mark: Char) -> Str? {
  '\u{300}' => "M -1.2 -3.4 L 0.7 -2.2"
  '\u{301}' => "M 1.2 -3.4 L -0.7 -2.2"
  '\u{302}' => "M -1.7 -2.2 L 0 -3.5 1.7 -2.2"
  '\u{303}' => "M -2.4 -2.3 C -1 -5.2 1 -0.6 2.4 -3.4"
  '\u{308}' => "M -1.4 -2.6 L -1.4 -2.4 M 1.4 -2.6 L 1.4 -2.4"
  '\u{30a}' => "M 0 -0.7 C -2.1 -0.7 -2.1 -3.8 0 -3.8 C 2.1 -3.8 2.1 -0.7 0 -0.7"
  '\u{327}' => "M 0.6 10 L 0.4 11.2 C 2.6 11.4 2 13.6 -0.6 13"
  '\u{338}' => "M 3.6 -0.4 L -3.6 10.4"
  else      => none
}

table glyph(character: Char) -> Str? {
  ' '         => ""
  'A'         => "M 0 10 L 3.8 0 7.6 10 M 1.3 6.9 L 6.3 6.9"
  'B'         => "M 0 10 L 0 0 2.6 0 C 6.6 0 6.6 4.6 2.4 4.7 C 7.6 4.7 7.6 10 3 10 L 0 10 M 0 4.7 L 2.4 4.7"
  'C'         => "M 7 1.5 Q 6 0 4.2 0 Q 0 0.2 0 5 Q 0 9.8 4.2 10 Q 6 10 7 8.5"
  'D'         => "M 0 0 L 0 10 2.4 10 Q 7 9.8 7 5 Q 7 0.2 2.4 0 L 0 0"
  'E'         => "M 5.8 0 L 0 0 0 10 5.8 10 M 0 4.8 L 4.6 4.8"
  'F'         => "M 5.6 0 L 0 0 0 10 M 0 5 L 4.4 5"
  'G'         => "M 7 1.5 Q 6 0 4.2 0 Q 0 0.2 0 5 Q 0 9.8 4 10 Q 7.6 10 7.6 5.6 L 4.4 5.6"
  'H'         => "M 0 0 L 0 10 M 6.6 0 L 6.6 10 M 0 5 L 6.6 5"
  'I'         => "M 0 0 L 3.4 0 M 1.7 0 L 1.7 10 M 0 10 L 3.4 10"
  'J'         => "M 5 0 L 5 7 Q 5 10 2.5 10 Q 0.3 10 0 7.6"
  'K'         => "M 0 0 L 0 10 M 6 0 L 0 6 M 2 4.2 L 6.4 10"
  'L'         => "M 0 0 L 0 10 5.2 10"
  'M'         => "M 0 10 L 0.5 0 4.4 7.4 8.3 0 8.8 10"
  'N'         => "M 0 10 L 0 0 6.8 10 6.8 0"
  'O'         => "M 4 0 Q 0 0.2 0 5 Q 0 9.8 4 10 Q 8 9.8 8 5 Q 8 0.2 4 0"
  'P'         => "M 0 10 L 0 0 2.6 0 C 7.4 0 7.4 5.8 2.6 5.8 L 0 5.8"
  'Q'         => "M 4 0 Q 0 0.2 0 5 Q 0 9.8 4 10 Q 8 9.8 8 5 Q 8 0.2 4 0 M 4.8 7.2 L 8 10.8"
  'R'         => "M 0 10 L 0 0 2.6 0 C 7.4 0 7.4 5.5 2.6 5.5 L 0 5.5 M 2.8 5.5 L 6.3 10"
  'S'         => "M 5.9 1.3 C 4.4 -0.8 0.3 -0.2 0.3 2.5 C 0.3 5.4 6.2 4.3 6.2 7.4 C 6.2 10.4 1.5 10.8 0 8.4"
  'T'         => "M 0 0 L 7 0 M 3.5 0 L 3.5 10"
  'U'         => "M 0 0 L 0 6.4 Q 0 10 3.4 10 Q 6.8 10 6.8 6.4 L 6.8 0"
  'V'         => "M 0 0 L 3.7 10 7.4 0"
  'W'         => "M 0 0 L 2.5 10 5.4 2 8.3 10 10.8 0"
  'X'         => "M 0 0 L 6.8 10 M 6.8 0 L 0 10"
  'Y'         => "M 0 0 L 3.5 5.5 7 0 M 3.5 5.5 L 3.5 10"
  'Z'         => "M 0.2 0 L 6.3 0 0 10 6.5 10"
  '0'         => "M 3 0 Q 0 0 0 5 Q 0 10 3 10 Q 6 10 6 5 Q 6 0 3 0"
  '1'         => "M 0 2 L 2.8 0 2.8 10"
  '2'         => "M 0.2 2.2 C 1 -1 6 -0.6 5.7 2.9 Q 5.5 5 0 10 L 6 10"
  '3'         => "M 0.3 1.3 C 2.6 -1.4 5.8 0.4 5.4 2.6 Q 5 4.5 2.4 4.7 Q 6 4.8 6 7.3 C 6 10.4 1.6 10.8 0 8.5"
  '4'         => "M 5 10 L 5 0 0 7 6.8 7"
  '5'         => "M 5.5 0 L 0.9 0 0.4 4.5 C 3 3 6 4.2 6 6.9 C 6 10.4 1.6 10.8 0 8.6"
  '6'         => "M 5 0.2 Q 0 -0.2 0 6.4 Q 0 10 3 10 Q 6 10 6 7 C 6 3.4 1 3.4 0 6.4"
  '7'         => "M 0 0 L 6 0 2 10"
  '8'         => "M 3 4.6 C -0.6 4.2 -0.2 0 3 0 C 6.2 0 6.6 4.2 3 4.6 C -1.2 5 -0.8 10 3 10 C 6.8 10 7.2 5 3 4.6"
  '9'         => "M 1 9.8 Q 6 10.2 6 3.6 Q 6 0 3 0 Q 0 0 0 3 C 0 6.6 5 6.6 6 3.6"
  '.'         => "M 0 9.8 L 0 10"
  ','         => "M 0.8 9.4 L 0 11.6"
  ':'         => "M 0 3.8 L 0 4 M 0 9.8 L 0 10"
  ';'         => "M 0.8 3.8 L 0.8 4 M 0.8 9.4 L 0 11.6"
  '…'         => "M 0 9.8 L 0 10 M 3 9.8 L 3 10 M 6 9.8 L 6 10"
  '!'         => "M 0.3 0 L 0.3 6.6 M 0.3 9.8 L 0.3 10"
  '?'         => "M 0 1.8 C 1 -1 5.6 -0.4 5.4 2.5 C 5.3 4.6 2.6 4.6 2.6 6.8 M 2.6 9.8 L 2.6 10"
  '\'' or '’' => "M 0.5 0 L 0 2.6"
  '‘'         => "M 0 0 L 0.5 2.6"
  '"'         => "M 0 0 L 0 2.6 M 2.6 0 L 2.6 2.6"
  '“'         => "M 0 0 L 0.5 2.6 M 2.6 0 L 3.1 2.6"
  '”'         => "M 0.5 0 L 0 2.6 M 3.1 0 L 2.6 2.6"
  '-'         => "M 0 5.6 L 3.8 5.6"
  '–'         => "M 0 5.6 L 6 5.6"
  '—'         => "M 0 5.6 L 10 5.6"
  '/'         => "M 4.6 -0.6 L 0 10.6"
  '%'         => "M 8.2 0 L 1.8 10 M 1.8 0 C -0.6 0 -0.6 4.2 1.8 4.2 C 4.2 4.2 4.2 0 1.8 0 M 8.2 5.8 C 5.8 5.8 5.8 10 8.2 10 C 10.6 10 10.6 5.8 8.2 5.8"
  '+'         => "M 0 5.4 L 5.6 5.4 M 2.8 2.6 L 2.8 8.2"
  '&'         => "M 7.4 10 L 2 3.6 C -0.6 -1 6.4 -1.2 4.6 3 C 3.6 5 0 5 0 7.6 C 0 11 6 11 7 5.6"
  '('         => "M 2.2 -0.6 Q -2 5 2.2 10.6"
  ')'         => "M 0 -0.6 Q 4.2 5 0 10.6"
  else        => none
}

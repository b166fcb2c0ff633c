// Which way each word of a message runs. This is a small part of Unicode's rules, applied to whole
// words.
import unicode

// An inset is a phrase that runs from the left, in a paragraph that runs from the right.
pub type Flow = from_left | from_right | inset

// A word with a letter goes the way that its first one does. Hebrew and Arabic go leftward.
type Kind = rightward | leftward | number | other

// A paragraph goes by its first letter.
pub fn flows_of(words: [Str]) -> List<Flow> {
  kinds = words.map(kind_of)
  if kinds.first_where(kind => kind is :rightward | :leftward) != Kind.leftward {
    return List.filled(words.size, Flow.from_left)
  }

  var flows = List.filled(words.size, Flow.from_right), from = 0
  for to in 0..=words.size {
    if to < words.size and kinds[to] != :leftward { continue }
    if inset_in(kinds[from..to]) is some((first, last)) {
      flows[from + first..=from + last].fill(:inset)
    }

    from = to + 1
  }

  flows
}

// The first and last words of the phrase between two Hebrew or Arabic words. A lone number just
// before it is part of it, as in "10 Downing Street".
fn inset_in(kinds: [Kind]) -> (Int, Int)? {
  first = try kinds.find(:rightward)
  last = try kinds.find_last_where(kind => kind != :other)
  has_number = kinds[..first].find(:number) == first - 1
  (if has_number { first - 1 } else { first }, last)
}

// The ranges are the blocks for Hebrew, Arabic and their neighbors, and for their other forms.
fn kind_of(word: Str) -> Kind {
  match word.chars.list().first_where(unicode.is_letter) {
    some('\u{590}'..='\u{8ff}' | '\u{fb1d}'..='\u{fdff}' | '\u{fe70}'..='\u{fefc}') => :leftward
    some(_) => :rightward
    none => if word.chars.list().any(unicode.is_digit) { :number } else { :other }
  }
}

pub fn has_letter(text: Str) -> Bool { text.chars.list().any(unicode.is_letter) }

// A word that has no letter, as it's written from the left to be read from the right. The stops at
// its ends change sides, and its digits stay as they are.
pub fn turned(word: Str) -> Text {
  (opening, rest) = unicode.split_prefix_where(word, is_stop)
  (middle, closing) = unicode.split_suffix_where(rest, is_stop)
  mirrored(closing) + middle + mirrored(opening)
}

fn is_stop(character: Char) -> Bool { `.,:;…!?'‘’"“”–—()`.contains("{character}") }

fn mirrored(stops: Str) -> Text {
  var text = ""
  for stop in reverse stops.chars.list() {
    text.push_char(match stop {
      '(' => ')'
      ')' => '('
      else => stop
    })
  }

  text
}

// Breaks a message into lines, and finds the size and the place at which they fit their room.
import ./chart { Span, row_count, row_height }
import ./room { Room, margin }

const tallest = 70
const shortest = 16

const widest_line = 960 - 2 * margin

// A character that isn't a space. Lengths are in hundredths of a letter's height.
pub data Character {
  // Its edges, if the whole message were on one line.
  left: Int,
  right: Int,

  // How many of the maker's line breaks come just before it.
  breaks: Size,

  // The width of the word that would be split if a line began here. At a word's start, it's 0.
  splits: Int,
}

// `depth` is the height that a line takes up, with its accents and commas.
pub data Measures { characters: List<Character>, depth: Int }
  where not characters.is_empty() and 100 <= depth <= 200

// The characters `from..to`, centered in a span that starts at this row of the room.
pub data Line { from: Int, to: Int, row: Int, span: Span }

// `height` is a letter's, in the card's units.
pub data Block { lines: List<Line>, height: Int, fits: Bool }

// One way to try setting a message. It may split the words that are at least `split` wide.
data Trial { measures: read Measures, height: Int, split: Int? } where shortest <= height <= tallest

// Whether these lines have the first `count` characters in order, with none lost or doubled, and
// each of the maker's line breaks starts one.
spec fn Measures.is_spelled(self, lines: [Line], count: Int) -> Bool {
  not lines.is_empty()
    and lines[0].from == 0
    and lines[lines.size - 1].to == count
    and every i in 1..lines.size { lines[i].from == lines[i - 1].to }
    and every line in lines { @is_unbroken(line.from, line.to) }
}

spec fn Measures.is_unbroken(self, from: Int, to: Int) -> Bool {
  0 <= from < to <= @characters.size and every i in from + 1..to { @characters[i].breaks == 0 }
}

// Whether each line is wholly under the one before.
spec fn are_stacked(lines: [Line], depth: Int) -> Bool {
  every i in 1..lines.size { lines[i].row >= lines[i - 1].row + depth }
}

spec fn Measures.fits_span(self, line: Line, height: Int) -> Bool {
  0 <= line.from < line.to <= @characters.size
    and (@characters[line.to - 1].right - @characters[line.from].left) * height
      <= 100 * (line.span.right - line.span.left)
}

// How many rows a line takes up.
fn Measures.rows_at(self, height: Int) -> Int {
  require shortest <= height <= tallest
  claim result > 0 and 100 * row_height * result >= @depth * height

  (@depth * height).ceil_div(100 * row_height)
}

spec fn Measures.is_fitted(self, lines: [Line], height: Int, room: Room) -> Bool {
  16 <= height <= 70
    and @is_spelled(lines, @characters.size)
    and are_stacked(lines, @rows_at(height))
    and every line in lines {
      @fits_span(line, height) and room.holds(line.span, line.row, @rows_at(height))
    }
}

pub fn fitted(measures: Measures, room: Room) -> Block {
  claim 16 <= result.height <= 70 and (result.fits or result.height == 16)

  // Whether or not it fits, all of the message is there, and no line runs into another.
  claim measures.is_spelled(result.lines, measures.characters.size)
  claim are_stacked(result.lines, measures.rows_at(result.height))

  // Unless the maker is warned, no part of any line is outside the room.
  claim if result.fits { measures.is_fitted(result.lines, result.height, room) }

  if tallest_in(room, measures, none) is some(block) { return block }
  split = split_needed(measures, room) else return overflowing(measures, room)
  tallest_in(room, measures, split) else panic("it fitted at the shortest height")
}

// The longest words are the first to be split. Returns none if even splitting all won't do.
fn split_needed(measures: Measures, room: Room) -> Int? {
  _ = try placed_in(room, Trial { measures, height: shortest, split: 1 })
  var widths = List<Int>()
  for character in measures.characters {
    if not widths.has(character.splits) { widths.push(character.splits) }
  }

  widths.sorted_by(width => -width).first_where(split => {
    placed_in(room, Trial { measures, height: shortest, split }) is not none
  })
}

fn tallest_in(room: Room, measures: Measures, split: Int?) -> Block? {
  claim if result is some(block) {
    block.fits and measures.is_fitted(block.lines, block.height, room)
  }

  for height in reverse shortest..=tallest {
    if placed_in(room, Trial { measures, height, split }) is some(lines) {
      return Block { lines, height, fits: true }
    }
  }

  none
}

// A block that has room to move up or down goes in the middle of it.
fn placed_in(room: Room, trial: Trial) -> List<Line>? {
  claim if result is some(lines) { trial.measures.is_fitted(lines, trial.height, room) }

  bands = List.filled_by(row_count, top => room.spans(top, trial.depth()))
  var best = 0, longest_run = 0, run = 0
  for top in 0..row_count {
    run = if trial.set_from(top, bands) is none { 0 } else { run + 1 }
    if run > longest_run { (best, longest_run) = (top - run / 2, run) }
  }

  trial.set_from(best, bands)
}

// Whether these are the first lines of the message, each in one of the spans for its row.
spec fn Trial.is_draft(self, lines: [Line], bands: [List<Span>]) -> Bool {
  not lines.is_empty()
    and @measures.is_spelled(lines, lines[lines.size - 1].to)
    and are_stacked(lines, @depth())
    and every line in lines {
      @measures.fits_span(line, @height)
        and 0 <= line.row < bands.size
        and bands[line.row].has(line.span)
    }
}

// `bands` has the spans for a line at each row. A line may have a choice, as on either side of a
// patch, so this keeps a draft for each, until one of them gets to the end.
fn Trial.set_from(self, top: Int, bands: [List<Span>]) -> List<Line>? {
  claim if result is some(lines) {
    @is_draft(lines, bands) and last_of(lines).to == @measures.characters.size
  }

  var drafts =
    bands[top].filter_map(span => @line_in(span, top, 0).map(line => List.filled(1, line)))
  while not drafts.is_empty() {
    drafts.sort_by(draft => (-last_of(draft).to, -last_of(draft).span.width()))
    if last_of(drafts[0]).to == @measures.characters.size { return drafts[0] }
    drafts = @lengthened(drafts, bands)
  }

  none
}

// Adds a line to each draft, in each span that's under its last. The first to get to a span has it.
fn Trial.lengthened(self, drafts: [List<Line>], bands: [List<Span>]) -> List<List<Line>> {
  proved require every draft in drafts { @is_draft(draft, bands) }
  claim every draft in result { @is_draft(draft, bands) }

  var longer = List<List<Line>>()
  for draft in drafts {
    above = last_of(draft)
    row = @row_after(above)
    for span in bands.get(row) else continue {
      if span.right <= above.span.left or above.span.right <= span.left { continue }
      if longer.any(other => last_of(other).row == row and last_of(other).span == span) { continue }
      longer.push(draft + [@line_in(span, row, above.to) else continue])
    }
  }

  longer
}

fn last_of(lines: [Line]) -> Line { lines[lines.size - 1] }

// In rows.
fn Trial.depth(self) -> Int { @measures.rows_at(@height) }

// A blank line of the maker's takes up as much as any other.
fn Trial.row_after(self, line: Line) -> Int {
  line.row + @depth() * max(@measures.characters[line.to].breaks, 1)
}

// In the card's units.
fn Trial.width_of(self, from: Int, to: Int) -> Int {
  ((@measures.characters[to - 1].right - @measures.characters[from].left) * @height).ceil_div(100)
}

fn Trial.line_in(self, span: Span, row: Int, from: Int) -> Line? {
  to = @line_end(from, span.width())
  if @width_of(from, to) <= span.width() { Line { from, to, row, span } } else { none }
}

// The last place where a line of this width can end, or the first if it's too narrow for any.
fn Trial.line_end(self, from: Int, width: Int) -> Int {
  require 0 <= from < @measures.characters.size
  claim @measures.is_unbroken(from, result)

  var to = @next_break(from)
  while to < @measures.characters.size and @measures.characters[to].breaks == 0 {
    next = @next_break(to)
    if @width_of(from, next) > width { break }
    to = next
  }

  to
}

fn Trial.next_break(self, from: Int) -> Int {
  var to = from + 1
  while to < @measures.characters.size and not @can_start_line(@measures.characters[to]) { to += 1 }
  to
}

fn Trial.can_start_line(self, character: Character) -> Bool {
  character.breaks > 0
    or character.splits == 0
    or (@split is some(split) and character.splits >= split)
}

// A block that's about twice as wide as it's high, round whatever shows, and on the card if it can
// be.
fn overflowing(measures: Measures, room: Room) -> Block {
  claim not result.fits and result.height == 16
  claim measures.is_spelled(result.lines, measures.characters.size)
  claim are_stacked(result.lines, measures.rows_at(16))

  trial = Trial { measures, height: shortest, split: widest_line * 100 / shortest + 1 }
  (window, middle_row) = room.window
  count = measures.characters.size
  area = trial.width_of(0, count) * trial.depth() * row_height
  width = max(F64(2 * area).sqrt(), F64(window.width())).to_int_clamped(0, widest_line)
  var lines = List<Line>(), from = 0
  while from < count {
    invariant if lines.is_empty() { from == 0 } else { measures.is_spelled(lines, from) }
    invariant are_stacked(lines, trial.depth())

    to = trial.line_end(from, width)
    half = trial.width_of(from, to).ceil_div(2)
    middle = max(min((window.left + window.right) / 2, 960 - margin - half), margin + half)
    row = if lines.is_empty() { 0 } else { trial.row_after(last_of(lines)) }
    lines.push(Line { from, to, row, span: Span { left: middle - half, right: middle + half } })
    from = to
  }

  (depth, border) = (last_of(lines).row + trial.depth(), margin / row_height)
  top = max(min(middle_row - depth / 2, row_count - border - depth), border)
  Block {
    lines: lines.map(line => Line { ..line, row: top + line.row }),
    height: shortest,
    fits: false,
  }
}

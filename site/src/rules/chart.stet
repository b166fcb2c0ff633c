// A fine grid over the card, on which places are crossed out.
import ./geometry { Point }

// A cell is one unit wide, and this many high.
pub const row_height = 2
pub const row_count = 360
const column_count = 960

// Part of a row, from `left` up to but not including `right`.
pub data Span { left: Int, right: Int }

pub fn Span.width(self) -> Int { @right - @left }

pub type Chart { is_clear: List<Bool> }

pub fn Chart.new() -> Chart {
  Chart { is_clear: List.filled(row_count * column_count, true) }
}

// What hasn't been crossed out, row by row.
pub fn Chart.spans(self) -> List<List<Span>> {
  List.filled_by(row_count, row => {
    var spans = List<Span>(), left = 0
    for right in 0..=column_count {
      if right < column_count and @is_clear[row * column_count + right] { continue }
      if left < right { spans.push(Span { left, right }) }
      left = right + 1
    }

    spans
  })
}

// Crosses out all that's within `reach` of a line. Its steps should be short, or this takes more.
pub fn Chart.cross_along(edit self, line: [Point], reach: F64) {
  for i, to in line {
    from = line[max(i - 1, 0)]
    (top, bottom) = (min(from.y, to.y), max(from.y, to.y))
    for row in row_at(top - reach)..=row_at(bottom + reach) {
      away = max(max(top - middle_of(row), middle_of(row) - bottom) - F64(row_height) / 2.0, 0.0)
      if away > reach { continue }
      half = (reach * reach - away * away).sqrt()
      @cross_out(row, min(from.x, to.x) - half, max(from.x, to.x) + half)
    }
  }
}

// Crosses out what's inside some outlines, by the even-odd rule that the sheets are clipped with.
pub fn Chart.cross_inside(edit self, outlines: [List<Point>]) {
  var crossings = Map<Int, List<F64>>()
  for outline in outlines {
    for i, to in outline {
      from = outline[if i == 0 { outline.size - 1 } else { i - 1 }]
      for row in row_at(min(from.y, to.y))..=row_at(max(from.y, to.y)) {
        y = middle_of(row)
        if (from.y > y) == (to.y > y) { continue }
        x = from.x + (to.x - from.x) * (y - from.y) / (to.y - from.y)
        crossings.get_or_insert(row, []).push(x)
      }
    }
  }

  for row, unsorted in crossings {
    xs = unsorted.sorted()
    for i in 1..xs.size by 2 { @cross_out(row, xs[i - 1], xs[i]) }
  }
}

fn Chart.cross_out(edit self, row: Int, from: F64, to: F64) {
  left = from.floor().to_int_clamped(0, column_count)
  right = to.ceil().to_int_clamped(0, column_count)
  @is_clear[row * column_count + left..row * column_count + right].fill(false)
}

fn row_at(y: F64) -> Int {
  (y / F64(row_height)).floor().to_int_clamped(0, row_count - 1)
}

fn middle_of(row: Int) -> F64 { (F64(row) + 0.5) * F64(row_height) }

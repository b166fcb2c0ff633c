// Finds what's under the pointer, wherever the cloth has carried it.
import ../rules/card { Mark, Piece, Sheet }
import ../rules/geometry { Point, distance_to_line, encloses }
import ../rules/seam { Side }
import ../rules/track { tape_width }
import ../rules/warp { Warp, pinned }
import ../rules/zipper { Zipper }
import ./lettering { Setting }
import ./marks { look_of }
import ./writing { Writing }

// A thin line can be missed by this much.
const slack = 8.0

// Zippers lie over the message, that over marks, and later marks over earlier ones.
pub fn piece_at(sheet: Sheet, zippers: [Zipper], writing: Writing?, at: Point) -> Piece? {
  if zippers.find_where(zipper => is_on_tape(zipper, at)) is some(index) { return :zip(index) }
  if writing is some(message) and is_on_message(message, at) { return :message }
  (seams, warp) = (zippers.map(zipper => zipper.seam), Warp(zippers))
  :mark(try sheet.marks.find_last_where(mark => {
    is_on_mark(mark, at, flat => warp.moved(pinned(flat, seams)))
  }))
}

fn is_on_tape(zipper: Zipper, at: Point) -> Bool {
  Side.all.any(side => distance_to_line(at, zipper.tape(side)) <= tape_width)
}

fn is_on_message(writing: Writing, at: Point) -> Bool {
  writing.lines.any(runs => runs.any(run => is_on_run(run.setting, at)))
}

// The gaps between words and between lines count as part of a message.
fn is_on_run(setting: Setting, at: Point) -> Bool {
  off_center = (at - setting.center).abs()
  off_center.x <= (setting.width + setting.height) / 2.0 and off_center.y <= 0.9 * setting.height
}

fn is_on_mark(mark: Mark, at: Point, carried: fn(Point) -> Point) -> Bool {
  match look_of(mark) {
    :typed(_, setting) => {
      off_center = (at - carried(setting.center)).abs()
      off_center.x <= setting.width / 2.0 and off_center.y <= setting.height / 2.0 + slack
    }
    :drawn(figures) => figures.any(figure => figure.lines.any(flat => {
      line = flat.map(point => carried(point))
      distance_to_line(at, line) <= margin_of(mark)
        or (figure.paint == :fill and encloses(line, at))
    }))
  }
}

// The holes in letters and the gaps between them count as part of a phrase.
fn margin_of(mark: Mark) -> F64 {
  match mark.shape {
    :line(_) => mark.gauge.line / 2.0 + slack
    :patch(_, _) => slack
    :words(_, _) => mark.gauge.letter / 2.0
  }
}

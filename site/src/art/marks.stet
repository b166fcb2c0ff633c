// What each mark on a sheet looks like.
import ../rules/card { Mark }
import ../rules/geometry { Point, Spot, distance, length_of, point, resampled }
import ../rules/supplies { Thread }
import ./alphabet { thread_width }
import ./figure { Figure, stitches, stroked, supple }
import ./lettering { Setting, lettered, setting_of }
import ./patches { patch_figures, topstitch }

// A phrase that the alphabet can't embroider is typed. It rides on the cloth, and doesn't bend.
pub type Look = drawn(List<Figure>) | typed(Text, Setting)

pub fn look_of(mark: Mark) -> Look {
  match mark.shape {
    :line(spots) => :drawn(yarn([smoothed(spots.map(Spot.point))], mark.thread, mark.gauge.line))
    :patch(patch, spot) => :drawn(patch_figures(patch, mark.thread, spot.point(), mark.gauge.patch))
    :words(phrase, spot) =>
      look_of_phrase(phrase, setting_of(phrase, spot.point(), mark.gauge.letter), mark.thread)
  }
}

pub fn look_of_phrase(phrase: Str, setting: Setting, thread: Thread) -> Look {
  lines = lettered(phrase, setting) else return :typed(phrase, setting)
  :drawn(yarn(lines.map(line => supple(line, 7.0)), thread, thread_width * setting.height))
}

// Rounds off the corners between the points of a stroke, and spaces them so that it can bend.
fn smoothed(stroke: [Point]) -> List<Point> {
  var line: List<Point> = [stroke[0]]
  for i in 1..stroke.size {
    cut = min(0.25, 6.0 / max(distance(stroke[i - 1], stroke[i]), 1.0))
    line.push(stroke[i - 1].mix(stroke[i], cut))
    line.push(stroke[i - 1].mix(stroke[i], 1.0 - cut))
  }

  line.push(stroke[stroke.size - 1])
  resampled(line, max(4.0, length_of(line) / 1500.0))
}

// Lines that lie on the cloth and cast a shadow. Thick ones are held down by a row of stitches.
fn yarn(lines: List<List<Point>>, thread: Thread, width: F64) -> List<Figure> {
  shadows = lines.map(line => line.map(at => at + point(0.6, 1.8)))
  var figures: List<Figure> = [
    stroked(shadows, "black", width, opacity: 0.25),
    stroked(lines, thread.color, width),
  ]
  if width > 7.0 {
    row = lines.flat_map(line => stitches(line, max(0.55 * width, length_of(line) / 1500.0)))
    figures.push(stroked(row, topstitch(thread), 0.14 * width, opacity: 0.7))
  }

  figures
}

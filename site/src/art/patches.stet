// The felt patches. Each is drawn in a square that runs from -50 to 50.
import math { tau }
import ../rules/geometry { Point, point }
import ../rules/supplies { Patch, Thread }
import ./figure { Figure, filled, ring, stitches, stroked, supple }
import ./outline { outline }

const origin = point(0.0, 0.0)

pub fn patch_figures(patch: Patch, thread: Thread, center: Point, width: F64) -> List<Figure> {
  scale = width / 100.0
  edge = supple(edge_of(patch).map(at => center + at * scale), 7.0)
  hem = edge_of(patch).map(at => center + at * (0.8 * scale))
  var figures: List<Figure> = [
    filled([edge.map(at => at + point(1.0, 3.0))], "black", opacity: 0.25),
    filled([edge], thread.color),
  ]

  if has_hem(patch) {
    figures.push(
      stroked(stitches(hem, 3.0 + 2.0 * scale), topstitch(thread), 1.0 + 0.6 * scale, opacity: 0.75)
    )
  }

  for trimming in trimmings(patch, thread) { figures.push(trimming.placed(center, scale)) }
  figures
}

// A color for stitches that shows up on this one.
pub table topstitch(thread: Thread) -> Literal {
  :cream or :gold => "#a8702a"
  else            => "#fff6e3"
}

fn has_hem(patch: Patch) -> Bool { patch is :heart | :star | :flower | :balloon | :cloud }

fn edge_of(patch: Patch) -> List<Point> {
  match patch {
    :heart => outline(
      "M 0 -24 C 10 -52 50 -46 50 -14 C 50 12 20 28 0 46 C -20 28 -50 12 -50 -14 C -50 -46 -10 -52 0 -24"
    )[0]
    :star => ring(origin, 10, i => if i % 2 == 0 { 54.0 } else { 26.0 })
    :flower => ring(origin, 72, i => 28.0 + 22.0 * (F64(i) / 24.0 * tau).sin().abs().pow(0.6))
    :balloon => outline(
      "M 0 42 C -20 38 -38 14 -38 -10 Q -36 -48 0 -50 Q 36 -48 38 -10 C 38 14 20 38 0 42"
    )[0]
    :cake => outline("M -44 46 L -44 0 Q -44 -10 -34 -10 L 34 -10 Q 44 -10 44 0 L 44 46 -44 46")[0]
    :moon => outline("M 8 -48 C -56 -46 -62 40 -2 48 Q 30 50 46 20 C 4 38 -26 -12 8 -48")[0]
    :cloud => outline(
      "M -30 26 C -58 26 -56 -10 -30 -8 C -30 -40 16 -42 20 -12 C 56 -22 62 26 30 26 L -30 26"
    )[0]
    :sparkle => outline("M 0 -50 Q 6 -6 40 0 Q 6 6 0 50 Q -6 6 -40 0 Q -6 -6 0 -50")[0]
  }
}

fn trimmings(patch: Patch, thread: Thread) -> List<Figure> {
  match patch {
    :flower => [
      filled([ring(origin, 16, _ => 14.0)], if thread == :gold { "#7a4a21" } else { "#f7c545" }),
    ]
    :balloon => [
      stroked(outline("M 0 48 C -14 66 14 76 0 100"), "#cdbb98", 2.4),
      filled(outline("M 0 39 L 7 50 -7 50"), thread.color),
    ]
    :cake => [
      stroked(outline("M -24 -10 L -24 -28 M 0 -10 L 0 -28 M 24 -10 L 24 -28"), "#74bdec", 6.0),
      filled([-24.0, 0.0, 24.0].map(flame), "#f9a826"),
      filled(outline(icing), if thread == :cream { "#8a5230" } else { "#fff6e3" }),
      stroked(outline("M -50 47 L 50 47"), "#cdbb98", 6.0),
    ]
    :moon => [
      stroked(
        stitches(outline("M -14 -34 C -46 -14 -38 38 14 38")[0], 5.0),
        topstitch(thread),
        1.6,
      ),
    ]
    :heart | :star | :cloud | :sparkle => []
  }
}

const icing = "M -44 8 L -44 0 Q -44 -10 -34 -10 L 34 -10 Q 44 -10 44 0 L 44 8 Q 33 26 22 8 Q 11 26 0 8 Q -11 26 -22 8 Q -33 26 -44 8"

fn flame(x: F64) -> List<Point> {
  outline("M 0 -50 C 9 -38 6 -33 0 -33 C -6 -33 -9 -38 0 -50")[0].map(at => at + point(x, 0.0))
}

// The part of the bottom sheet where a message can go.
import ./chart { Chart, Span, row_count }
import ./geometry { Point, card_height, card_width, divided, point }
import ./pile { Pile }
import ./seam { Side }
import ./track { tape_width }
import ./zipper { Zipper }

// Letters keep this far from everything, which leaves room for their shadows.
const gap = 4.0

// And this far from the edges of the card, which clears its border.
pub const margin = 24

// How far each of these reaches, as it's drawn. A slider's covers the end of a tape too.
const tooth_reach = 6.0
const tape_reach = tape_width + 2.0
const slider_reach = 30.0
const tab_reach = 18.0

// How far along a tab the center of its round end is drawn. `tab_reach` covers the rest.
const tab_end_center = 44.0

// `window` is the widest span that shows, and its row, whether or not anything is in the way there.
pub type Room { rows: List<List<Span>>, pub readonly window: (Span, Int) }

// `opened` has every slider pulled, and `obstacles` has the outlines of what's on its bottom sheet.
pub fn Room.new(opened: Pile, obstacles: [List<Point>]) -> Room {
  edge: List<Point> = [
    point(0.0, 0.0),
    point(card_width, 0.0),
    point(card_width, card_height),
    point(0.0, card_height),
    point(0.0, 0.0),
  ]
  bottom = opened.layers.size - 1
  var chart = Chart()
  for sheet, layer in opened.layers {
    // The message needs a hole in each sheet above, and cloth in its own.
    openings = layer.zippers.map(Zipper.opening)
    chart.cross_inside(if sheet == bottom { openings } else { openings + [copy edge] })
  }

  window = widest_in(chart.spans())
  chart.cross_along(edge, F64(margin))
  for sheet, layer in opened.layers {
    for zipper in layer.zippers {
      cross_zipper(edit chart, zipper, if sheet == bottom { tape_reach } else { tooth_reach })
    }
  }

  for outline in obstacles {
    chart.cross_inside([outline])
    chart.cross_along(outline, 2.0 * gap)
  }

  Room { rows: chart.spans(), window }
}

fn cross_zipper(edit chart: Chart, zipper: Zipper, lip_reach: F64) {
  for side in Side.all { chart.cross_along(zipper.lip(side), lip_reach + gap) }
  slider = zipper.slider().at
  for at in [zipper.seam[0].at, slider, zipper.seam[zipper.last()].at] {
    chart.cross_along([at], slider_reach + gap)
  }

  // The tab of a slider that hasn't left its stop twitches from side to side.
  tab = divided([slider, slider + zipper.hang() * tab_end_center], 8)
  chart.cross_along(tab, gap + if zipper.parted == 0 { slider_reach } else { tab_reach })
}

// Of several that are as wide, this takes the middle one. If nothing shows, the card's middle does.
fn widest_in(rows: [List<Span>]) -> (Span, Int) {
  width = rows.flat_map(spans => spans.map(Span.width)).max()
    else return (Span { left: 240, right: 720 }, row_count / 2)
  var widest = List<(Span, Int)>()
  for row, spans in rows {
    for span in spans {
      if span.width() == width { widest.push((span, row)) }
    }
  }

  widest[widest.size / 2]
}

// Whether a span is clear all the way down `depth` rows, of which the first is `top`.
pub spec fn Room.holds(self, span: Span, top: Int, depth: Int) -> Bool {
  0 <= top
    and top + depth <= @rows.size
    and every row in top..top + depth { is_within(span, @rows[row]) }
}

spec fn is_within(span: Span, spans: [Span]) -> Bool {
  any other in spans { other.left <= span.left and span.right <= other.right }
}

pub fn Room.spans(self, top: Int, depth: Int) -> List<Span> {
  require top >= 0, depth > 0
  claim every span in result { @holds(span, top, depth) }

  if top + depth > @rows.size { return [] }
  var spans = @rows[top]
  for row in top + 1..top + depth {
    if spans.is_empty() { break }
    spans = shared_by(spans, @rows[row])
  }

  spans
}

fn shared_by(spans: [Span], others: [Span]) -> List<Span> {
  claim every part in result { is_within(part, spans) and is_within(part, others) }

  var parts = List<Span>()
  for span in spans {
    for other in others {
      (left, right) = (max(span.left, other.left), min(span.right, other.right))
      if left < right { parts.push(Span { left, right }) }
    }
  }

  parts
}

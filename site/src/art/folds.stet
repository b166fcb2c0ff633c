// The folds in the cloth that gathers behind an open lip.
import math { pi }
import ../rules/geometry { Point, distance, point }
import ../rules/seam { Side }
import ../rules/track { tape_width }
import ../rules/warp { share_at }
import ../rules/zipper { Zipper }

// A fold lies `out` of the way along the ribs, and runs `from` and `to` fractions of the opening.
data Fold { out: F64, from: F64, to: F64 }

const away_from_light = point(0.5, 0.87)

const folds = [
  Fold { out: 0.07, from: 0.08, to: 0.7 },
  Fold { out: 0.2, from: 0.3, to: 0.95 },
  Fold { out: 0.36, from: 0.1, to: 0.66 },
  Fold { out: 0.53, from: 0.36, to: 0.86 },
]

// A crescent for each fold. It lies under the fold's crest if `depth` is positive, and else over
// it.
pub fn crescents(zipper: Zipper, depth: F64) -> List<List<Point>> {
  Side.all.flat_map(side => {
    lip = zipper.lip(side)
    folds.map(fold => crescent(zipper, side, lip, fold, depth))
  })
}

fn crescent(zipper: Zipper, side: Side, lip: [Point], fold: Fold, depth: F64) -> List<Point> {
  first = (fold.from * F64(zipper.parted)).to_int_clamped()
  last = (fold.to * F64(zipper.parted)).to_int_clamped()
  var crest = List<Point>(), edge = List<Point>()
  for tooth in first..last by 2 {
    station = zipper.seam[tooth]
    reach = max(station.reach(side), tape_width)
    out = tape_width + fold.out * (reach - tape_width)
    at = station.at
      + station.across * (side.sign * out)
      + (lip[tooth] - station.at) * share_at(out, reach)
    taper = (pi * F64(tooth - first) / F64(last - first)).sin()
    crest.push(at)
    edge.push(at + away_from_light * (depth * taper * distance(lip[tooth], station.at)))
  }

  crest + edge.reversed()
}

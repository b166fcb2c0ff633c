// How artwork is distorted as zippers open. Each of its points is pinned once to the ribs that it
// lies between, and after that moving it takes only a few sums.
import ./geometry { Point }
import ./seam { Seam, Side, Station }
import ./track { tape_width }
import ./zipper { Zipper }

// The point is the fraction `between` of the way from one tooth's rib to the next one's. It moves
// by the fraction `share` of what the lip does there.
data Pin { zipper: Int, side: Side, tooth: Int, between: F64, share: F64 }

// The strips of cloth between ribs can overlap at their tips. A point that's in two moves with
// both.
pub type Pinned { at: Point, pins: List<Pin> }

// How far each point of each lip on a sheet has moved from its seam.
pub type Warp { left: List<List<Point>>, right: List<List<Point>> }

pub fn Warp.new(zippers: [Zipper]) -> Warp {
  Warp {
    left: zippers.map(zipper => shifts_of(zipper, :left)),
    right: zippers.map(zipper => shifts_of(zipper, :right)),
  }
}

fn shifts_of(zipper: Zipper, side: Side) -> List<Point> {
  lip = zipper.lip(side)
  List.filled_by(lip.size, i => lip[i] - zipper.seam[i].at)
}

pub fn Warp.moved(self, pinned: Pinned) -> Point {
  var at = pinned.at
  for pin in pinned.pins {
    shifts = if pin.side == :left { @left[pin.zipper] } else { @right[pin.zipper] }
    at += shifts[pin.tooth].mix(shifts[pin.tooth + 1], pin.between) * pin.share
  }

  at
}

pub fn pinned(at: Point, seams: [Seam]) -> Pinned {
  var pins = List<Pin>()
  for zipper, seam in seams {
    var before = ahead_of_rib(seam[0], at)
    for tooth in 0..seam.size - 1 {
      after = ahead_of_rib(seam[tooth + 1], at)
      if before >= 0.0 and after < 0.0 {
        if pin_between(zipper, seam, tooth, before / (before - after), at) is some(pin) {
          pins.push(pin)
        }
      }

      before = after
    }
  }

  Pinned { at, pins }
}

// How far a point is past a station's two ribs, in the direction that the slider opens.
fn ahead_of_rib(station: Station, at: Point) -> F64 { (at - station.at).cross(station.across) }

// Returns none if the point is further out than these ribs reach.
fn pin_between(zipper: Int, seam: Seam, tooth: Int, between: F64, at: Point) -> Pin? {
  (first, second) = (seam[tooth], seam[tooth + 1])
  out = (at - first.at.mix(second.at, between)).dot(first.across.mix(second.across, between))
  side: Side = if out < 0.0 { :left } else { :right }
  reach = first.reach(side) + (second.reach(side) - first.reach(side)) * between
  if out.abs() >= reach { return none }
  Pin { zipper, side, tooth, between, share: share_at(out.abs(), reach) }
}

// The tape moves as one piece. Beyond it the cloth gathers, most of all close by.
pub fn share_at(out: F64, reach: F64) -> F64 {
  if out <= tape_width { 1.0 } else { ((reach - out) / (reach - tape_width)).pow(1.2) }
}

// The shape that the lips of an open zipper fall into.
import math { pi }
import ./geometry { Point }
import ./seam { Side, Station }
import ./track { pitch, tape_width }

// A lip stops this much of the way along its rib, so that the gathered cloth has somewhere to go.
const furthest_gather = 0.68

// How far the lips would hang from their seam, given room, once they've stopped swinging.
pub fn resting_droop(parted: Int) -> F64 { min(0.27 * pitch * F64(parted), 220.0) }

// The place of a lip beside one of the `parted` teeth that are behind the slider.
pub fn lip_at(seam: [Station], index: Int, side: Side, parted: Int, droop: F64) -> Point {
  require 0 <= index < parted < seam.size

  station = seam[index]
  outward = station.across * side.sign

  // Weight helps a lip that opens downward, and gives an upright opening its belly low down.
  below_middle = (station.at.y - seam[0].at.mix(seam[parted].at, 0.5).y) / (pitch * F64(parted))
  weight = 1.0 + 0.28 * outward.y + 0.9 * below_middle * outward.x.abs()
  room = furthest_gather * (station.reach(side) - tape_width)
  station.at + outward * softly_limited(droop * weight * lens(index, parted), room)
}

// This is 0 at the stop and at the slider, and 1 in the middle.
fn lens(index: Int, parted: Int) -> F64 {
  bulge = (pi * F64(index) / F64(parted)).sin().abs().pow(0.85)

  // The lips run together into the slider, and out of the stop, without a kink.
  bulge * ramp(F64(parted - index) / 10.0) * ramp(F64(index) / 5.0)
}

fn ramp(x: F64) -> F64 {
  if x >= 1.0 { 1.0 } else { x * (2.0 - x) }
}

// Close to the smaller of the two, with no corner where they swap.
fn softly_limited(wanted: F64, limit: F64) -> F64 {
  if wanted <= 0.0 or limit <= 0.0 { return 0.0 }
  wanted / (1.0 + (wanted / limit).powi(4)).sqrt().sqrt()
}

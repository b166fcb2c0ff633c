// Writes points as SVG wants them.
import ../rules/geometry { Point, card_height, card_width }
import ../rules/zipper { Zipper }

pub fn path_along(line: [Point]) -> Text {
  var path = ""
  for i, at in line {
    path.add("{if i == 0 { "M" } else { " " }}{short(at.x)} {short(at.y)}")
  }

  path
}

pub fn path_round(outline: [Point]) -> Text {
  if outline.is_empty() { "" } else { path_along(outline) + "Z" }
}

// Moves something that's drawn at the origin, facing right, to its place.
pub fn placed(at: Point, angle: F64) -> Text {
  "translate({short(at.x)} {short(at.y)}) rotate({short(angle.to_degrees())})"
}

// A tenth of a unit is too small to see.
fn short(number: F64) -> F64 { (number * 10.0).round() / 10.0 }

pub fn path_of_openings(zippers: [Zipper]) -> Text {
  zippers.map(zipper => path_round(zipper.opening())).join("")
}

// The cloth that's left of a sheet, by the even-odd rule.
pub fn path_cut_by(zippers: [Zipper]) -> Text {
  "M0 0H{card_width}V{card_height}H0Z" + path_of_openings(zippers)
}

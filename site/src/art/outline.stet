// Reads the outlines that letters and patches are drawn in. They're written like SVG paths, with
// only M, L, Q and C, and with a space between all the words.
import ../rules/geometry { Point, point }

const steps_in_a_curve = 10

pub fn outline(source: Str) -> List<List<Point>> {
  var lines = List<List<Point>>(), command = "M", numbers = List<F64>()
  for word in source.words() {
    if word.to_float() is some(number) { numbers.push(number) } else { command = word }
    match (command[..], numbers[..]) {
      ("M", [x, y]) => lines.push([point(x, y)])
      ("L", [x, y]) => curve_to(edit lines[lines.size - 1], [point(x, y)])
      ("Q", [a, b, x, y]) => curve_to(edit lines[lines.size - 1], [point(a, b), point(x, y)])
      ("C", [a, b, c, d, x, y]) =>
        curve_to(edit lines[lines.size - 1], [point(a, b), point(c, d), point(x, y)])
      else => continue
    }

    numbers.clear()
  }

  if not numbers.is_empty() { panic("an outline has numbers left over") }
  lines
}

fn curve_to(edit line: List<Point>, handles: [Point]) {
  controls = line[line.size - 1..] + handles
  steps = if handles.size == 1 { 1 } else { steps_in_a_curve }
  for step in 1..=steps { line.push(bezier(controls, F64(step) / F64(steps))) }
}

fn bezier(controls: [Point], fraction: F64) -> Point {
  if controls.size == 1 { return controls[0] }
  bezier(controls[..controls.size - 1], fraction).mix(bezier(controls[1..], fraction), fraction)
}

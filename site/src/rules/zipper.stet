// A zipper that has been laid, with its slider somewhere along it.
import ./geometry { Point, angle_of, divided, encloses, point, toward }
import ./sag { lip_at, resting_droop }
import ./seam { Seam, Side, Station }

// The lips swing on a spring. These are its pull and its drag, for times in seconds.
const stiffness = 190.0
const damping = 13.0

pub data Tooth { side: Side, at: Point, angle: F64 }

// The slider is at the tooth numbered `parted`, and the teeth before that one have come apart.
pub type Zipper {
  pub readonly seam: Seam,
  pub readonly parted: Int = 0,
  droop: F64 = 0.0,
  swing: F64 = 0.0,
}
  claim 0 <= @parted < @seam.size

  // Nothing can add a tooth, drop one or give one a new place to go back to.
  claim every method { identical(@seam, old @seam) }
  claim every method except [slide_to] { @parted == old @parted }

pub fn Zipper.new(take seam: Seam) -> Zipper {
  require not seam.is_empty()
  claim result.parted == 0 and identical(result.seam, old seam)

  Zipper { seam }
}

// The furthest that the slider goes.
pub fn Zipper.last(self) -> Int { @seam.size - 1 }

pub fn Zipper.slider(self) -> Station { @seam[@parted] }

pub fn Zipper.slide_to(edit self, tooth: Int) {
  require 0 <= tooth < @seam.size
  claim @parted == tooth

  @parted = tooth
}

// The edge of the cloth on one side, with a point for each tooth of either side.
pub fn Zipper.lip(self, side: Side) -> List<Point> {
  claim result.size == @seam.size
  claim every i in @parted..@seam.size { identical(result[i], @seam[i].at) }

  // However fast the slider closes, the lips stay in proportion to what's left of the opening.
  droop = min(@droop, 1.25 * resting_droop(@parted))
  List.filled_by(@seam.size, i => {
    if i < @parted { lip_at(@seam, i, side, @parted, droop) } else { @seam[i].at }
  })
}

// The same line as the lip. Where a lip is stretched unevenly, its tape shares that out.
pub fn Zipper.tape(self, side: Side) -> List<Point> {
  claim result.size == @seam.size
  claim every i in @parted..@seam.size { identical(result[i], @seam[i].at) }

  lip = @lip(side)
  if @parted == 0 { return lip }
  divided(lip[..=@parted], @parted)[..@parted] + lip[@parted..]
}

pub fn Zipper.teeth(self) -> List<Tooth> {
  claim result.size == @seam.size

  // Teeth alternate strictly, and each stays on its own side wherever the slider is.
  claim result[0].side == :left
  claim every i in 1..result.size { result[i].side != result[i - 1].side }

  // From the slider on, every tooth is exactly where it was laid, so between the same two partners.
  claim every i in @parted..result.size {
    identical(result[i].at, @seam[i].at) and identical(result[i].angle, @seam[i].angle)
  }

  (left, right) = (@tape(:left), @tape(:right))
  List.filled_by(@seam.size, i => {
    if i % 2 == 0 { @tooth(i, :left, left) } else { @tooth(i, :right, right) }
  })
}

// A parted tooth stands square to its tape, so the teeth fan out wherever that bends.
fn Zipper.tooth(self, index: Int, side: Side, tape: [Point]) -> Tooth {
  angle = if index < @parted {
    angle_of(tape[index + 1] - tape[max(index - 1, 0)])
  } else {
    @seam[index].angle
  }

  Tooth { side, at: tape[index], angle }
}

// The outline of the gap between the lips.
pub fn Zipper.opening(self) -> List<Point> {
  claim result.is_empty() == (@parted == 0)

  // It runs out along the left lip as far as the slider, and back along the right one.
  claim if @parted > 0 {
    result.size == 2 * @parted + 1 and every i in 0..=@parted {
      identical(result[i], @lip(:left)[i]) and identical(result[2 * @parted - i], @lip(:right)[i])
    }
  }

  if @parted == 0 { return [] }
  @lip(:left)[..=@parted] + @lip(:right)[..@parted].reversed()
}

pub fn Zipper.shows(self, at: Point) -> Bool {
  // Nothing shows through a zipper that's shut.
  claim if @parted == 0 { not result }

  encloses(@opening(), at)
}

pub fn Zipper.is_at_rest(self) -> Bool { @swing == 0.0 and @droop == resting_droop(@parted) }

// Lets the lips swing for a moment, which should be no longer than a frame or two.
pub fn Zipper.sway(edit self, seconds: F64) {
  slack = resting_droop(@parted) - @droop
  @swing += (stiffness * slack - damping * @swing) * seconds
  @droop += @swing * seconds
  if @parted == 0 or (slack.abs() < 0.2 and @swing.abs() < 2.0) { @settle() }
}

// Whether the lips hang exactly as `settle` leaves them.
pub spec fn Zipper.is_settled(self) -> Bool {
  identical(@droop, resting_droop(@parted)) and identical(@swing, 0.0)
}

pub fn Zipper.settle(edit self) {
  claim @is_settled()
  claim if old @is_settled() { identical(self, old self) }

  @droop = resting_droop(@parted)
  @swing = 0.0
}

// The way that the slider's tab lies when nobody holds it, which is down and a little ahead.
pub fn Zipper.hang(self) -> Point {
  (toward(@slider().angle) * 0.7 + point(0.0, 1.0)).normalize_or_zero()
}

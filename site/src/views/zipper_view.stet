// Draws a zipper. Its tapes are part of the cloth, and are cut with it, but its metal isn't.
import math { pi }
import ../rules/geometry { Point, toward }
import ../rules/seam { Side }
import ../rules/supplies { Thread }
import ../rules/track { tape_width }
import ../rules/zipper { Zipper }
import ./paths { path_along, placed }

// A left tooth. Its head fits the necks of its two partners, which are the same shape turned round.
const tooth_shape =
  "M-4.3-10h8.6v4.6L2.3-3.8V-.6Q4.4 0 4.4 2T2 4.3H-2Q-4.4 4.3-4.4 2T-2.3-.6V-3.8L-4.3-5.4Z"

// Each tape is a wide line along its lip. The half of it that's in the opening is clipped away.
pub view Tapes(zipper: Zipper, tape: Thread) {
  live lips = Side.all.map(side => to_tape_ends(zipper, side))
  live path = @lips.map(lip => path_along(lip)).join("")

  <g class="tapes">
    <path class="tape-shadow" d={@path} stroke-width={2.0 * tape_width + 4.0}/>
    <path class="tape" d={@path} stroke={tape.color} stroke-width={2.0 * tape_width}/>
    <path class="tape-cord" d={@path}/>
    <path class="tape-stitches" d={stitches(@lips[0], :left) + stitches(@lips[1], :right)}/>
  </g>
}

// A tape runs on a little past the teeth at each end.
fn to_tape_ends(zipper: Zipper, side: Side) -> List<Point> {
  (first, last) = (zipper.seam[0], zipper.seam[zipper.last()])
  var line: List<Point> = [first.at - toward(first.angle) * tape_width]
  line.extend(zipper.tape(side))
  line.push(last.at + toward(last.angle) * tape_width)
  line
}

fn stitches(lip: [Point], side: Side) -> Text {
  var path = ""
  for i in 1..lip.size - 2 by 2 {
    along = (lip[i + 2] - lip[i - 1]).normalize_or_zero()
    out = along.perpendicular() * (side.sign * (tape_width - 4.0))
    path.add(path_along([lip[i] + out, lip[i + 1] + out]))
  }

  path
}

pub view Teeth(zipper: Zipper) {
  <g class="teeth">
    for i, tooth in zipper.teeth() key i {
      <path
        class="tooth {if tooth.side == :left { "left" } else { "right" }}"
        d={tooth_shape}
        transform={placed(
          tooth.at,
          if tooth.side == :left { tooth.angle } else { tooth.angle + pi },
        )}
      />
    }
  </g>
  <Stop at={zipper.seam[0].at} angle={zipper.seam[0].angle + pi}/>
  <Stop at={zipper.seam[zipper.last()].at} angle={zipper.seam[zipper.last()].angle}/>
}

view Stop(at: Point, angle: F64) {
  <rect class="stop" x="4" y="-11" width="10" height="22" rx="2.5" transform={placed(at, angle)}/>
}

// The wide end of the body is behind it, where the two rows of teeth come out.
pub view Runner(at: Point, angle: F64, tab_angle: F64) {
  <path
    class="runner-body"
    d="M-13-17Q-19-17-19-11V11Q-19 17-13 17Q-3 17 3 13.5T15 11.5Q19 11.5 19 7V-7Q19-11.5 15-11.5Q9-10 3-13.5T-13-17Z"
    transform={placed(at, angle)}
  />
  <g transform={placed(at, pi / 2.0)}>
    <g class="tab" style.rotate="{(tab_angle.to_degrees() + 90.0).floor_mod(360.0) - 180.0}deg">
      <g class="twitch">
        <path class="tab-shadow" d={tab_shape} transform="translate(4 -2)"/>
        <path class="tab-plate" d={tab_shape}/>
        <path class="tab-grip" d="M19-5v10M23.5-5.5v11M28-6v12"/>
      </g>
    </g>
  </g>
  <rect
    class="runner-bridge"
    x="-11"
    y="-4"
    width="22"
    height="8"
    rx="4"
    transform={placed(at, angle)}
  />
}

const tab_shape = "M-1-8L44-13A13 13 0 0 1 44 13L-1 8A8 8 0 0 1-1-8ZM44-6.5a6.5 6.5 0 0 0 0 13a6.5 6.5 0 0 0 0-13ZM1-4H10V4H1Z"

// The paints that the metal parts share.
pub view Brass() {
  <linearGradient id="brass" x1="0" y1="0" x2="1" y2="1">
    <stop offset="0" stop-color="#fff3c4"/>
    <stop offset="0.45" stop-color="#e6bb5c"/>
    <stop offset="1" stop-color="#a87627"/>
  </linearGradient>
  <linearGradient id="polished" x1="0" y1="0" x2="0" y2="1">
    <stop offset="0" stop-color="#c08f35"/>
    <stop offset="0.4" stop-color="#f3d281"/>
    <stop offset="0.62" stop-color="#fff6d2"/>
    <stop offset="1" stop-color="#d5a446"/>
  </linearGradient>
}

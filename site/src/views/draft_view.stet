// Shows what's being drawn, just above the sheet that it will go on.
import ../rules/card { Zip }
import ../rules/geometry { angle_of, card_height, card_width }
import ../rules/seam { seams_of }
import ../rules/zipper { Zipper }
import ../state/making
import ./paths { path_along }
import ./zipper_view { Runner, Tapes, Teeth }

pub view DraftView() {
  stroke = making.stroke else return

  <svg class="draft" style.z-index={-1 - 2 * stroke.sheet} viewBox="0 0 {card_width} {card_height}">
    <path class="chalk" d={path_along(stroke.points)}/>
    if making.draft_zip is some(zip) { <DraftZipper zip={zip}/> }
  </svg>
}

view DraftZipper(zip: Zip) {
  live zipper = Zipper(seams_of([zip.track])[0])

  <Tapes zipper={@zipper} tape={zip.tape}/>
  <Teeth zipper={@zipper}/>
  <Runner
    at={@zipper.slider().at}
    angle={@zipper.slider().angle}
    tab_angle={angle_of(@zipper.hang())}
  />
}

// Shows what's being drawn, just above the sheet that it will go on.
import ../rules/card { Zip }
import ../rules/geometry { angle_of, card_height, card_width }
import ../rules/seam { seams_of }
import ../rules/zipper { Zipper }
import ../state/kit
import ../state/making
import ./artwork { FlatMark }
import ./paths { path_along }
import ./zipper_view { Runner, Tapes, Teeth }

pub view DraftView() {
  trial = making.trial else return

  <svg
    class="draft"
    class.hovering={making.stroke is none}
    style.z-index={-1 - 2 * trial.sheet}
    viewBox="0 0 {card_width} {card_height}"
  >
    if kit.tool == :zipper { <path class="chalk" d={path_along(trial.points)}/> }
    if making.draft is some(draft) {
      match draft {
        :zip(zip) => <DraftZipper zip={zip}/>
        :mark(mark) => <FlatMark mark={mark}/>
      }
    }
  </svg>
}

view DraftZipper(zip: Zip) {
  live zipper = Zipper(seams_of([zip.track])[0])

  <Tapes zipper={@zipper} tape={zip.tape}/>
  <Teeth zipper={@zipper}/>
  <Runner
    at={@zipper.slider().at}
    angle={@zipper.slider().angle}
    tab_angle={angle_of(@zipper.hang())}
  />
}

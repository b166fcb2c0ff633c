// Draws one sheet. Each has its own <svg>, so that the browser repaints only the one that's moving.
import ../art/folds { crescents }
import ../art/prints { print_of }
import ../rules/card { Sheet }
import ../rules/geometry { angle_of, card_height, card_width }
import ../rules/pile { Slider }
import ../rules/warp { Warp }
import ../rules/zipper { Zipper }
import ../state/desk
import ../state/pulling
import ./artwork { Artwork, MarkView }
import ./message_view { MessageView }
import ./paths { path_cut_by, path_of_openings, path_round }
import ./zipper_view { Runner, Tapes, Teeth }

pub view SheetView(position: Int, sheet: Sheet, zippers: List<Zipper>) {
  live seams = zippers.map(zipper => zipper.seam)
  live warp = Warp(zippers)
  live cloth = sheet.cloth
  live print = print_of(@cloth)

  <svg
    class="sheet sheet-{position + 1}"
    style.z-index={-2 - 2 * position}
    viewBox="0 0 {card_width} {card_height}"
  >
    <clipPath id="cloth-{position}">
      <path class="cut" clip-rule="evenodd" d={path_cut_by(zippers)}/>
    </clipPath>
    <Shadow openings={path_of_openings(zippers)}/>
    <g clip-path="url(#cloth-{position})">
      <rect class="ground" width={card_width} height={card_height} fill={@cloth.ground}/>
      <g class="print"><Artwork figures={@print} seams={@seams} warp={@warp}/></g>
      for i, mark in sheet.marks key i { <MarkView mark={mark} seams={@seams} warp={@warp}/> }
      if position == desk.card.bottom() { <MessageView/> }
      for i, zipper in zippers key i { <Folds zipper={zipper}/> }
      for i, zipper in zippers key i { <Tapes zipper={zipper} tape={sheet.zips[i].tape}/> }
      <rect width={card_width} height={card_height} fill="url(#weave)"/>
    </g>
    for i, zipper in zippers key i { <Teeth zipper={zipper}/> }
    for i, zipper in zippers key i {
      <Handle slider={Slider { sheet: position, zipper: i }} zipper={zipper}/>
    }
  </svg>
}

// A slider, which the keyboard can work too. The pointer is handled by the card as a whole.
view Handle(slider: Slider, zipper: Zipper) {
  live is_free = desk.pile.can_pull(slider)
  live hand = pulling.hand_on(slider)
  live tab = if @hand is some(hand) { hand - zipper.slider().at } else { zipper.hang() }

  <g
    class="runner"
    class.waiting={@is_free and zipper.parted == 0}
    class.held={@hand is not none}
    role="slider"
    aria-label="Zipper {slider.zipper + 1} in sheet {slider.sheet + 1}"
    aria-valuemin="0"
    aria-valuemax="100"
    aria-valuenow={(zipper.parted * 100).ceil_div(zipper.last())}
    aria-disabled={not @is_free}
    tabindex={if @is_free { 0 } else { -1 }}
    on.keydown={pulling.perform(:press_key(slider, event))}
  >
    <circle class="halo" cx={zipper.slider().at.x} cy={zipper.slider().at.y} r="34"/>
    <Runner at={zipper.slider().at} angle={zipper.slider().angle} tab_angle={angle_of(@tab)}/>
  </g>
}

view Folds(zipper: Zipper) {
  for i, depth in [0.04, 0.085, -0.045] key i {
    <path
      class={if depth > 0.0 { "fold-shade" } else { "fold-light" }}
      d={crescents(zipper, depth).map(outline => path_round(outline)).join("")}
    />
  }
}

// What the lips cast on the sheet below. A few faint lines look like a blur, and cost far less.
view Shadow(openings: Text) {
  <g class="lip-shadow" transform="translate(0 6)">
    for width in [10, 16, 22, 29, 36, 44] { <path d={openings} stroke-width={width}/> }
  </g>
}

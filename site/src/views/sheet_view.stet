// Draws one sheet. Each has its own <svg>, so that the browser repaints only the one that's moving.
import ../rules/card { Sheet }
import ../rules/geometry { angle_of, card_height, card_width }
import ../rules/zipper { Zipper }
import ./paths { path_round }
import ./zipper_view { Runner, Tapes, Teeth }

pub view SheetView(position: Int, sheet: Sheet, zippers: List<Zipper>) {
  live openings = zippers.map(zipper => path_round(zipper.opening())).join("")

  <svg class="sheet sheet-{position + 1}" viewBox="0 0 {card_width} {card_height}">
    <clipPath id="cloth-{position}">
      <path class="cut" clip-rule="evenodd" d="M0 0H{card_width}V{card_height}H0Z{@openings}"/>
    </clipPath>
    <Shadow openings={@openings}/>
    <g clip-path="url(#cloth-{position})">
      <rect class="ground" width={card_width} height={card_height} fill={sheet.cloth.ground}/>
      for i, zipper in zippers key i { <Tapes zipper={zipper} tape={sheet.zips[i].tape}/> }
    </g>
    for i, zipper in zippers key i { <Teeth zipper={zipper}/> }
    for i, zipper in zippers key i {
      <Runner
        at={zipper.slider().at}
        angle={zipper.slider().angle}
        tab_angle={angle_of(zipper.hang())}
      />
    }
  </svg>
}

// What the lips cast on the sheet below. A few faint lines look like a blur, and cost far less.
view Shadow(openings: Text) {
  <g class="lip-shadow" transform="translate(0 6)">
    for width in [12, 20, 29, 39, 50] { <path d={openings} stroke-width={width}/> }
  </g>
}

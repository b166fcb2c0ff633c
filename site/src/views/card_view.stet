// The card: its sheets, and the binding that holds them together.
import ../rules/geometry { card_height, card_width }
import ../state/desk
import ../state/hand
import ./draft_view { DraftView }
import ./sheet_view { SheetView }
import ./veil { Veil }
import ./zipper_view { Brass }

pub view CardView() {
  <div class="cloth-card">
    for position in desk.sheets_in_view {
      <SheetView
        position={position}
        sheet={desk.card.sheets[position]}
        zippers={desk.pile.layers[position].zippers}
      />
    }
    <DraftView/>
    <svg
      class="surface cursor-{hand.cursor.name}"
      viewBox="0 0 {card_width} {card_height}"
      role="img"
      aria-label="The card"
      on.pointerdown={hand.press(event)}
      on.pointermove={hand.move(event)}
      on.pointerup={hand.release(event)}
      on.pointercancel={hand.cancel(event)}
      on.pointerleave={hand.leave()}
    >
      <defs><Brass/><Weave/></defs>
      <Veil/>
      <Binding/>
    </svg>
  </div>
}

view Weave() {
  <pattern id="weave" width="5" height="5" patternUnits="userSpaceOnUse">
    <path d="M0 1.25h2.5M2.5 3.75H5" stroke="white" stroke-opacity="0.09" stroke-width="1.4"/>
    <path d="M3.75 0v2.5M1.25 2.5V5" stroke="black" stroke-opacity="0.07" stroke-width="1.4"/>
  </pattern>
}

view Binding() {
  <rect class="binding-shadow" width={card_width} height={card_height} rx="22"/>
  <rect class="binding" width={card_width} height={card_height} rx="22"/>
  <rect
    class="binding-stitches"
    x="7"
    y="7"
    width={card_width - 14.0}
    height={card_height - 14.0}
    rx="15"
  />
}

// The stack of sheets, from which the maker chooses one to work on.
import icons { Icon }
import extra/sortable { Sortable }
import ../art/prints { print_of }
import ../rules/card { Sheet }
import ../rules/geometry { card_height, card_width }
import ../rules/supplies { Cloth }
import ../rules/warp { Warp }
import ../state/desk
import ../state/sheets
import ../state/warnings
import ./artwork { Artwork, FlatMark }
import ./message_view { MessageView }
import ./paths { path_along }

pub view SheetList() {
  <section class="panel sheet-list" aria-label="Sheets">
    <div>
      <h2>"Sheets, from the top"</h2>
      <Sortable
        items={desk.card.sheets}
        id={sheet => sheet.id}
        name={sheet => "{sheet.cloth.label} sheet"}
        label="Sheets"
        by_handle_only
        on.move={sheets.reorder(value)}
      >
        view row(sheet) { <Row sheet={sheet}/> }
      </Sortable>
    </div>
    <div class="stack-buttons">
      <button
        class="small"
        aria-label="Add a sheet"
        disabled={desk.card.is_full()}
        on.click={sheets.add()}
      >
        <Icon name={icons.plus}/>"Add"
      </button>
      <button
        class="small"
        aria-label="Remove this sheet"
        disabled={desk.card.sheets.size == 1}
        on.click={sheets.remove_chosen()}
      >
        <Icon name={icons.trash_2}/>"Remove"
      </button>
    </div>
    <Cloths/>
  </section>
}

view Row(sheet: Sheet) {
  live position = desk.card.sheets.find_where(other => other.id == sheet.id) else 0
  live lifted = desk.pile.lifted

  <button
    class="plain sheet-row"
    class.lifted={@position < @lifted}
    aria-label="Sheet {@position + 1}"
    aria-pressed={@position == @lifted}
    on.click={sheets.choose(@position)}
  >
    <Thumbnail sheet={sheet} is_bottom={@position == desk.card.bottom()}/>
    <span>
      <b>"Sheet {@position + 1}"</b>
      <Caption sheet={sheet} position={@position}/>
    </span>
  </button>
}

view Caption(sheet: Sheet, position: Int) {
  if warnings.in_list(position) is some(warning) {
    <small class="trouble">{warning}</small>
  } else if position < desk.pile.lifted {
    <small>"Lifted off"</small>
  } else {
    <small>{sheet.zips.size.with_noun("zipper", "zippers")}</small>
  }
}

view Thumbnail(sheet: Sheet, is_bottom: Bool) {
  <svg class="thumbnail" viewBox="0 0 {card_width} {card_height}" aria-hidden="true">
    <Swatch cloth={sheet.cloth}/>
    for i, mark in sheet.marks key i { <FlatMark mark={mark}/> }
    if is_bottom { <MessageView/> }
    for i, zip in sheet.zips key i {
      path = path_along(zip.track.spine())
      <path d={path} fill="none" stroke={zip.tape.color} stroke-width="48"/>
      <path d={path} fill="none" stroke="#f3d281" stroke-width="16"/>
    }
  </svg>
}

view Swatch(cloth: Cloth) {
  <rect width={card_width} height={card_height} fill={cloth.ground}/>
  <Artwork figures={print_of(cloth)} seams={[]} warp={Warp([])}/>
}

view Cloths() {
  <fieldset>
    <legend>"Cloth of sheet {desk.pile.lifted + 1}"</legend>
    <div class="cloths">
      for cloth in Cloth.all {
        <button
          class="swatch"
          aria-label={cloth.label}
          data-tip={cloth.label}
          aria-pressed={sheets.chosen.cloth == cloth}
          on.click={sheets.pick_cloth(cloth)}
        >
          <svg viewBox="130 130 170 170" aria-hidden="true"><Swatch cloth={cloth}/></svg>
        </button>
      }
    </div>
  </fieldset>
}

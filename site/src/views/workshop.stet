// The screen on which a card is made.
import icons { Icon }
import widgets/menus { Menu, MenuItem }
import ../art/sample { sample_card }
import ../rules/card { Card }
import ../state/desk
import ../state/kit
import ../state/sheets
import ../state/work
import ./card_view { CardView }
import ./sheet_list { SheetList }
import ./toolbox { Toolbox }

pub view Workshop() {
  <div class="workshop">
    <header>
      <h1>"Zip Open the Page"</h1>
      <button
        class="icon"
        aria-label="Undo"
        data-tip="Undo"
        disabled={not work.can_undo}
        on.click={work.undo()}
      >
        <Icon name={icons.undo_2}/>
      </button>
      <button
        class="icon"
        aria-label="Redo"
        data-tip="Redo"
        disabled={not work.can_redo}
        on.click={work.redo()}
      >
        <Icon name={icons.redo_2}/>
      </button>
      <Menu>
        view label() { "New" }
        <MenuItem on.click={sheets.start_over(Card.blank())}>"Blank card"</MenuItem>
        <MenuItem on.click={sheets.start_over(sample_card())}>"Sample card"</MenuItem>
      </Menu>
    </header>
    <main class="stage">
      <CardView/>
      <p class="hint">{kit.tool.hint}<Reach/></p>
    </main>
    <Toolbox/>
    <SheetList/>
  </div>
}

view Reach() {
  live sheet = desk.pile.lifted

  if @sheet == 0 { return }
  <small>
    if desk.outlook.can_be_seen(@sheet) {
      "Your friend will see the bright part of this sheet. Start its zippers there."
    } else {
      "Your friend can't get to this sheet yet. Each one above needs a zipper that they can pull."
    }
  </small>
}

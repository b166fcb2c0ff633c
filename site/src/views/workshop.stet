// The screen on which a card is made.
import icons { Icon }
import widgets/menus { Menu, MenuItem }
import ../art/sample { sample_card }
import ../rules/card { Card }
import ../rules/link
import ../state/desk
import ../state/kit
import ../state/sheets
import ../state/teaser
import ../state/work
import ./card_view { CardView }
import ./share { Share }
import ./sheet_list { SheetList }
import ./sound_switch { SoundSwitch }
import ./toolbox { Toolbox }

pub view Workshop() {
  var is_sharing = false
  live code = link.code_of(work.card)

  task show_off { await teaser.play() }

  <div class="workshop">
    <header>
      <h1>"Zip Open the Page"</h1>
      <button
        class="icon"
        aria-label="Undo"
        data-tip="Undo"
        disabled={not work.can_undo}
        on.click={work.undo()}
      >
        <Icon name={icons.undo_2}/>
      </button>
      <button
        class="icon"
        aria-label="Redo"
        data-tip="Redo"
        disabled={not work.can_redo}
        on.click={work.redo()}
      >
        <Icon name={icons.redo_2}/>
      </button>
      <SoundSwitch/>
      <Menu>
        view label() { "New" }
        <MenuItem on.click={sheets.start_over(Card.blank())}>"Blank card"</MenuItem>
        <MenuItem on.click={sheets.start_over(sample_card())}>"Sample card"</MenuItem>
      </Menu>
      <a class="button" href="#{@code}"><Icon name={icons.eye}/>"Preview"</a>
      <button class="primary" on.click={@is_sharing = true}><Icon name={icons.send}/>"Send"</button>
    </header>
    <main class="stage">
      <CardView/>
      <p class="hint">{kit.tool.hint}<Reach/></p>
    </main>
    <Toolbox/>
    <SheetList/>
    if @is_sharing { <Share on.close={@is_sharing = false}/> }
  </div>
}

view Reach() {
  live sheet = desk.pile.lifted

  if @sheet == 0 { return }
  <small>
    if desk.outlook.can_be_seen(@sheet) {
      "Your friend will see the bright part of this sheet. Start its zippers there."
    } else {
      "Your friend can't get to this sheet yet. Each one above needs a zipper that they can pull."
    }
  </small>
}

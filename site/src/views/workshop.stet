// The screen on which a card is made.
import icons { Icon }
import ../state/desk
import ../state/kit
import ./card_view { CardView }
import ./toolbox { Toolbox }

pub view Workshop() {
  <div class="workshop">
    <header>
      <h1>"Zip Open the Page"</h1>
      <button
        class="icon"
        aria-label="Undo"
        data-tip="Undo"
        disabled={not desk.can_undo}
        on.click={desk.undo()}
      >
        <Icon name={icons.undo_2}/>
      </button>
      <button
        class="icon"
        aria-label="Redo"
        data-tip="Redo"
        disabled={not desk.can_redo}
        on.click={desk.redo()}
      >
        <Icon name={icons.redo_2}/>
      </button>
    </header>
    <main class="stage">
      <CardView/>
      <p class="hint">{kit.tool.hint}</p>
    </main>
    <Toolbox/>
  </div>
}

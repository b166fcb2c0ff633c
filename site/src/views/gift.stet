// The screen on which a friend opens a card.
import icons { Icon }
import router
import ../rules/card { Sheet }
import ../rules/outlook { Progress }
import ../state/desk
import ../state/work
import ./card_view { CardView }
import ./confetti { Confetti }
import ./sound_switch { SoundSwitch }

pub view Gift() {
  var progress = Progress {}
  live is_preview = desk.card == work.card and router.arrival != :loaded
  live last = desk.outlook.last_sheet()
  live teeth_parted = desk.pile.sliders().map(slider => desk.pile.zipper(slider).parted)

  // Measuring what shows is too slow for every frame, so it waits for the sliders to pause.
  task measure {
    restart on @teeth_parted, desk.is_moving

    await sleep(120ms)
    @progress = desk.outlook.progress(desk.pile, desk.message)
  }

  <div class="gift">
    <header>
      <h1>"A card for you"</h1>
      <SoundSwitch/>
      <button disabled={desk.pile.layers.all(layer => layer.is_shut())} on.click={zip_up()}>
        <Icon name={icons.rotate_ccw}/>"Zip it up"
      </button>
      <a class="button primary" href="#">
        if @is_preview { "Back to my card" } else { "Make your own" }
      </a>
    </header>
    <main class="stage">
      <CardView/>
      <p class="hint" role="status">
        if @progress.has_found_message {
          "You found it!"
          <span class="sr-only">{words_on(desk.card.sheets[@progress.depth])}</span>
        } else {
          {encouragement(@progress.depth, @last, desk.pile.layers[0].is_shut())}
        }
      </p>
    </main>
    if @progress.has_found_message { <Confetti/> }
  </div>
}

fn zip_up() { desk.put_back() }

fn encouragement(depth: Int, last: Int, is_shut: Bool) -> Text {
  if last == 0 { return "Made by hand, just for you." }
  if is_shut { return "There's something inside. Pull the zipper!" }
  if depth < last {
    return "Keep going. {(last - depth).with_noun("more sheet", "more sheets")} to open."
  }

  if depth == desk.card.sheets.size - 1 and desk.message_sight != :nothing {
    return "Keep going. There's more to uncover."
  }

  "That's as far as this card opens."
}

// The message, for someone who can't see it.
fn words_on(sheet: Sheet) -> Text {
  var words = ""
  for mark in sheet.marks {
    if mark.shape is :words(phrase, _) { words.add(" {phrase}") }
  }

  words
}

pub view BrokenLink() {
  <main class="panel broken">
    <h1>"This card didn't arrive whole"</h1>
    <p>
      "The card is all in its link, and part of this link is missing or changed. Ask for it again."
    </p>
    <a class="button primary" href="#">"Make a card of your own"</a>
  </main>
}

// The screen on which a friend opens a card.
import icons { Icon }
import router
import ../rules/card { Sheet }
import ../rules/outlook { Progress }
import ../state/desk
import ../state/frames
import ../state/running
import ../state/surprise
import ../state/work
import ./card_view { CardView }
import ./confetti { Confetti }
import ./sound_switch { SoundSwitch }

pub view Gift() {
  var progress = Progress {}
  live is_preview = desk.card == work.card and router.arrival != :loaded
  live teeth_parted = desk.pile.sliders().map(slider => desk.pile.zipper(slider).parted)

  // Measuring what shows is too slow for every frame, so it waits for the sliders to pause.
  task measure {
    restart on @teeth_parted, frames.is_moving

    await sleep(120ms)
    @progress = surprise.progress()
  }

  // "You found it!" goes at once, without waiting to be measured.
  fn start_again() {
    zip_up()
    @progress = Progress {}
  }

  <div class="gift" class.with-message={desk.card.message is not none}>
    <header>
      <h1>"A card for you"</h1>
      <SoundSwitch/>
      <OpenForMe/>
      <button disabled={desk.pile.layers.all(layer => layer.is_shut())} on.click={start_again()}>
        <Icon name={icons.rotate_ccw}/>"Zip it up"
      </button>
      <a class="button primary" href="#">
        if @is_preview { "Back to my card" } else { "Make your own" }
      </a>
    </header>
    <main class="stage">
      <CardView/>
      <Hint progress={@progress}/>
      <div aria-live="polite">
        if @progress.has_found_surprise and desk.card.message is some(message) {
          <p class="transcript" dir="auto">{message.text}</p>
        }
      </div>
    </main>
    if @progress.has_found_surprise { <Confetti/> }
  </div>
}

view Hint(progress: Progress) {
  live is_shut = desk.pile.layers[0].is_shut()

  fn encouragement() -> Text {
    last = desk.outlook.last_sheet()
    if last == 0 { return "Made by hand, just for you." }
    if @is_shut { return "There's something inside. Pull the zipper!" }
    if progress.depth < last {
      return "Keep going. {(last - progress.depth).with_noun("more sheet", "more sheets")} to open."
    }

    if progress.depth == desk.card.bottom() and surprise.sight != :nothing {
      return "Keep going. There's more to uncover."
    }

    "That's as far as this card opens."
  }

  <p class="hint" role="status">
    if progress.has_found_surprise {
      "You found it!"
      if surprise.current is :stand_in(_) {
        <span class="sr-only">{words_on(desk.card.sheets[progress.depth])}</span>
      }
    } else {
      {encouragement()}
    }
  </p>
}

// A sheet's Words, for a screen reader.
fn words_on(sheet: Sheet) -> Text {
  var words = ""
  for mark in sheet.marks {
    if mark.shape is :words(phrase, _) { words.add(" {phrase}") }
  }

  words
}

// This is one button whatever it reads, so that it keeps the focus.
view OpenForMe() {
  // A browser can keep a page that's left for another site, and bring it back as it was.
  task stop_on_leaving {
    loop {
      await Window.wait_for(["pagehide"])
      running.stop()
    }
  }

  <button
    class="open-for-me"
    disabled={not running.is_running and not running.has_more_to_open}
    on.click={start_or_stop()}
  >
    <Icon name={if running.is_running { icons.square } else { icons.play }}/>
    if running.is_running { "Stop" } else { "Open it for me" }
  </button>
}

// A claim in app.stet names this as the only way to start a run.
fn start_or_stop() {
  if running.is_running { running.stop() } else { running.start() }
}

// A claim in app.stet names this as the only way for this screen to shut the card.
fn zip_up() { desk.put_back() }

pub view BrokenLink() {
  <main class="panel broken">
    <h1>"This card didn't arrive whole"</h1>
    <p>
      "The card is all in its link, and part of this link is missing or changed. Ask for it again."
    </p>
    <a class="button primary" href="#">"Make a card of your own"</a>
  </main>
}

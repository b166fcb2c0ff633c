import router
import site
import widgets/shortcuts { Command }
import widgets/toasts
import widgets/tooltips
import ./rules/opener { Opener }
import ./rules/outlook { Outlook }
import ./rules/pile { Pile }
import ./rules/zipper { Zipper }
import ./state/desk
import ./state/hand
import ./state/making
import ./state/sheets
import ./state/sound
import ./state/speaker { BrowserSpeaker, Speaker }
import ./state/visit
import ./state/work
import ./views/gift { BrokenLink, Gift }
import ./views/workshop { Workshop }

with Speaker = BrowserSpeaker {}

const config = site.Config { base: "./" }

// These cover every handler and task. A slider moves only by a pull, unless sheets are laid afresh.
claim never uses Zipper.slide_to except [Pile.pull, Pile.flatten, Pile.put_back, Pile.hand_to]

// And these are the only occasions for laying them afresh. A function that's listed is let off for
// all that it does, so some are there just to keep an exception small.
claim never uses Pile.flatten except [making.flatten_under_draft]
claim never uses Pile.put_back except [gift.zip_up, sheets.start_over, visit.follow_address]
claim never uses Pile.hand_to except [visit.follow_address]
claim never uses Pile.refit except [work.save, work.take_up_saved, visit.follow_address]
claim never uses Pile.new except [desk.first_pile, Outlook.new]

// Working a slider is never one of those occasions. Every drag, tap and key goes through
// `pulling.perform`, and every glide and run through `frames.advance`, and each of those has a pair
// of claims: it shuts no sheet, and it doesn't refit the pile. The second has to let off
// `work.take_up_saved`, which hears other tabs, since reading the card counts as setting that up.

// Only its button starts a run, so nothing takes up one that has ended.
claim never uses Opener.start except [gift.start_or_stop]

// Every sound goes through `rasp`, so its claim covers the page.
claim never uses Speaker.click except [sound.rasp]

type Shortcut = undo | redo | let_go

const commands: List<Command<Shortcut>> = [
  Command { id: :undo, label: "Undo", keys: "mod+z" },
  Command { id: :redo, label: "Redo", keys: "mod+shift+z" },
  Command { id: :redo, label: "Redo", keys: "mod+y" },
  Command { id: :let_go, label: "Give up a stroke", keys: "escape" },
]

var keys = shortcuts.Listener()

fn run(shortcut: Shortcut) {
  if visit.purpose != :making { return }
  match shortcut {
    :undo => work.undo()
    :redo => work.redo()
    :let_go => hand.abandon()
  }
}

view Page() {
  <div on.keydown={if @keys.press(event, commands) is some(shortcut) { run(shortcut) }}>
    match visit.purpose {
      :making => <Workshop/>
      // A new link starts a new screen, or finding one card's surprise would give away the next's.
      :opening => <Gift key={router.fragment()}/>
      :broken_link => <BrokenLink/>
    }
    <toasts.ToastList/>
    <tooltips.Tooltips/>
  </div>
}

import site
import widgets/shortcuts { Command }
import widgets/toasts
import widgets/tooltips
import ./state/hand
import ./state/visit
import ./state/work
import ./views/gift { BrokenLink, Gift }
import ./views/workshop { Workshop }

const config = site.Config { base: "./" }

type Shortcut = undo | redo | let_go

const commands: List<Command<Shortcut>> = [
  Command { id: :undo, label: "Undo", keys: "mod+z" },
  Command { id: :redo, label: "Redo", keys: "mod+shift+z" },
  Command { id: :redo, label: "Redo", keys: "mod+y" },
  Command { id: :let_go, label: "Give up a stroke", keys: "escape" },
]

var keys = shortcuts.Listener()

fn run(shortcut: Shortcut) {
  if visit.purpose != :making { return }
  match shortcut {
    :undo => work.undo()
    :redo => work.redo()
    :let_go => hand.abandon()
  }
}

view Page() {
  <div on.keydown={if @keys.press(event, commands) is some(shortcut) { run(shortcut) }}>
    match visit.purpose {
      :making => <Workshop/>
      :opening => <Gift/>
      :broken_link => <BrokenLink/>
    }
    <toasts.ToastList/>
    <tooltips.Tooltips/>
  </div>
}

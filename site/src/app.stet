import widgets/shortcuts { Command }
import widgets/toasts
import widgets/tooltips
import ./state/hand
import ./state/work
import ./views/workshop { Workshop }

type Shortcut = undo | redo | let_go

const commands: List<Command<Shortcut>> = [
  Command { id: :undo, label: "Undo", keys: "mod+z" },
  Command { id: :redo, label: "Redo", keys: "mod+shift+z" },
  Command { id: :redo, label: "Redo", keys: "mod+y" },
  Command { id: :let_go, label: "Give up a stroke", keys: "escape" },
]

var keys = shortcuts.Listener()

fn run(shortcut: Shortcut) {
  match shortcut {
    :undo => work.undo()
    :redo => work.redo()
    :let_go => hand.abandon()
  }
}

view Page() {
  <div on.keydown={if @keys.press(event, commands) is some(shortcut) { run(shortcut) }}>
    <Workshop/>
    <toasts.ToastList/>
    <tooltips.Tooltips/>
  </div>
}

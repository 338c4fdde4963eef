// The keys that work anywhere on the page.
import widgets/shortcuts { Command }
import ./game
import ./hints
import ./sheets

pub type Action = hint | pencil | pull_lasso | undo | redo | drop_lasso | help

pub const commands: List<Command<Action>> = [
  Command { id: :hint, label: "Hint", keys: "h" },
  Command { id: :pencil, label: "Pencil on or off", keys: "p" },
  Command { id: :pull_lasso, label: "Set what the lasso forces", keys: "s" },
  Command { id: :drop_lasso, label: "Drop the lasso", keys: "escape" },
  Command { id: :undo, label: "Undo", keys: "mod+z" },
  Command { id: :redo, label: "Redo", keys: "mod+shift+z" },
  Command { id: :help, label: "How to play", keys: "?" },
]

var listener = shortcuts.Listener()

pub fn hear(key: KeyEvent) {
  chosen = @listener.press(key, commands) else return
  match chosen {
    :hint => hints.ask()
    :pencil => if not key.repeat { game.toggle_pencil() }
    :pull_lasso => game.pull_lasso()
    :undo => game.go_back()
    :redo => game.go_forward()
    :drop_lasso => game.drop_lasso()
    :help => sheets.show(:help)
  }
}

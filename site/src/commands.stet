// What the toolbar and the keyboard can ask for.
import widgets/shortcuts { Command }
import ./workspace

pub type Action = undo | redo

pub const all: List<Command<Action>> = [
  Command { id: :undo, label: "Undo", keys: "mod+z" },
  Command { id: :redo, label: "Redo", keys: "mod+shift+z" },
]

pub fn run(wanted: Action) {
  match wanted {
    :undo => workspace.undo_change()
    :redo => workspace.redo_change()
  }
}

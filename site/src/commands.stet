// What the toolbar and the keyboard can ask for.
import widgets/shortcuts { Command }
import ./editing
import ./selection
import ./wiring
import ./workspace

pub type Action = add_claim | add_document | undo | redo | deselect

pub const all: List<Command<Action>> = [
  Command { id: :add_claim, label: "Add a claim", keys: "c" },
  Command { id: :add_document, label: "Add a document", keys: "d" },
  Command { id: :undo, label: "Undo", keys: "mod+z" },
  Command { id: :redo, label: "Redo", keys: "mod+shift+z" },
  Command { id: :deselect, label: "Clear the selection, or drop a wire", keys: "escape" },
]

pub fn run(wanted: Action) {
  match wanted {
    :add_claim => editing.add_claim([])
    :add_document => editing.add_document()
    :undo => workspace.undo_change()
    :redo => workspace.redo_change()
    :deselect => if wiring.source is none { selection.clear() } else { wiring.cancel() }
  }
}

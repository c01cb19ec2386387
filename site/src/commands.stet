// What the toolbar and the keyboard can ask for.
import widgets/shortcuts { Command }
import ./disk
import ./editing
import ./example
import ./patent { Patent }
import ./selection
import ./wiring
import ./workspace

pub type Action =
  | add_claim
  | add_document
  | undo
  | redo
  | deselect
  | start_over
  | paste
  | amend
  | open_file
  | open_example
  | save_file
  | save_report

pub const for_keys: List<Command<Action>> = [
  Command { id: :add_claim, label: "Add a claim", keys: "c" },
  Command { id: :add_document, label: "Add a document", keys: "d" },
  Command { id: :undo, label: "Undo", keys: "mod+z" },
  Command { id: :redo, label: "Redo", keys: "mod+shift+z" },
  Command { id: :deselect, label: "Clear the selection, or drop a wire", keys: "escape" },
]

pub const for_files: List<Command<Action>> = [
  Command { id: :start_over, label: "New application" },
  Command { id: :paste, label: "Paste claims…" },
  Command { id: :amend, label: "Paste amended claims…" },
  Command { id: :open_file, label: "Open a file…" },
  Command { id: :open_example, label: "Open the example" },
  Command { id: :save_file, label: "Save to a file" },
  Command { id: :save_report, label: "Download a report" },
]

pub fn run(wanted: Action) {
  match wanted {
    :add_claim => editing.add_claim([])
    :add_document => editing.add_document()
    :undo => workspace.undo_change()
    :redo => workspace.redo_change()
    :deselect => if wiring.held is none { selection.clear() } else { wiring.cancel() }
    :start_over => editing.switch_to(Patent())
    :paste => editing.paste_claims()
    :amend => editing.paste_amendment()
    :open_file => editing.choose_file()
    :open_example => editing.switch_to(example.plant_pot)
    :save_file => disk.save_application()
    :save_report => disk.save_report()
  }
}

// The form for adding or renaming an earlier document.
import ./changes { next_number }
import ./editing
import ./form_dialog { FormDialog }
import ./patent { Document, Number }
import ./same_words { tidy }
import ./selection
import ./workspace

// A new document has no `number` until it's saved, since another tab may add one meanwhile.
pub view DocumentForm(number: Number?, first: Document) {
  var draft = first
  var last_seen: Document? = first
  var problem: Text? = none

  fn save() {
    document = Document { title: tidy(@draft.title), reference: tidy(@draft.reference) }
    if document.title.is_empty() {
      @problem = "Give the document a name."
      return
    }

    if number is some(known) and workspace.patent.documents.get(known) != @last_seen {
      @last_seen = workspace.patent.documents.get(known)
      @problem = warning_about(known, @last_seen)
      return
    }

    chosen = number else next_number(workspace.patent.document_numbers()) else return
    @problem = workspace.try_change(:put_document(chosen, document))
    if @problem is not none { return }
    selection.select_document(chosen)
    editing.close()
  }

  <FormDialog
    title={if number is some(known) { "Edit D{known}" } else { "New document" }}
    accept="Save document"
    is_changed={@draft != first}
    problem={@problem}
    on.save={save()}
  >
    <label>
      "Name"
      <input
        autofocus
        placeholder="Usually the inventor or first author"
        value={edit @draft.title}
      />
    </label>
    <label>
      "Reference"
      <input placeholder="Its title or publication number, and date" value={edit @draft.reference}/>
    </label>
  </FormDialog>
}

// This gives the new name, since the number may now belong to a different document.
fn warning_about(number: Number, current: Document?) -> Text {
  document = current
    else return "D{number} was deleted in another tab. Save again to add it back, without its wires."

  "D{number} was changed in another tab, and is now {document.title}. Save again to rename it."
}

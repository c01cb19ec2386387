// Which form is open, and the edits that tell the person what they did.
import widgets/dialog
import widgets/toasts
import ./changes { next_number }
import ./example
import ./patent { Claim, Document, Number, Patent }
import ./selection
import ./viewport
import ./workspace

pub type Form =
  | new_claim(Number, Claim)
  | old_claim(Number, Claim)
  | document(Number?, Document)
  | paste
  | amendment
  | file

pub var form: Form? = none

pub fn close() { @form = none }

pub fn paste_claims() { @form = :paste }

pub fn paste_amendment() { @form = :amendment }

pub fn choose_file() { @form = :file }

pub fn add_claim(parents: [Number]) {
  number = next_number(workspace.patent.claim_numbers()) else return
  @form = :new_claim(number, Claim { parents: Set.of(parents) })
}

pub fn edit_claim(number: Number) {
  content = workspace.patent.claims.get(number) else return
  @form = :old_claim(number, content)
}

pub fn delete_claim(number: Number) {
  content = workspace.patent.claims.get(number) else return
  consequence = match (workspace.patent.children(number).is_empty(), content.parents.is_empty()) {
    (true, _) => ""
    (false, true) => " Its dependent claims no longer include its features."
    (false, false) => " Its dependent claims now depend on what it did."
  }

  if workspace.change(:delete_claim(number)) { toasts.show("Deleted claim {number}.{consequence}") }
}

pub fn add_document() { @form = :document(none, Document { title: "" }) }

pub fn edit_document(number: Number) {
  document = workspace.patent.documents.get(number) else return
  @form = :document(number, document)
}

pub fn delete_document(number: Number) {
  if workspace.change(:delete_document(number)) { toasts.show("Deleted D{number} and its wires.") }
}

// Opens another application. The browser keeps only one, so this asks before it replaces real work.
pub action switch_to(next: Patent) {
  skip if running

  if workspace.patent != example.plant_pot and workspace.patent != Patent() {
    detail = "This browser keeps one application. Save the open one to a file if you'll need it."
    if not await dialog.confirm(
      "Replace the open application?",
      detail: detail,
      accept: "Replace",
      decline: "Keep it",
    ) {
      return
    }
  }

  if workspace.change(:replace(next)) { show_afresh() }
}

// Once all the claims are replaced, what was selected or in view may be another claim.
pub fn show_afresh() {
  selection.clear()
  viewport.reset()
  close()
}

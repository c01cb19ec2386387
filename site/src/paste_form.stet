// The form that turns an application's text into claims, and shows how it was read.
import ./changes
import ./claim_text { Reading }
import ./editing
import ./paste_dialog { Dependence, PasteDialog }
import ./paste_preview { Preview }
import ./patent { Patent }
import ./workspace

pub view PasteForm() {
  var text = ""
  var keeps_current = workspace.patent.claims.is_empty()
  live base = if @keeps_current { workspace.patent } else { Patent() }
  live preview = Preview(@base, @text)

  fn save() {
    if @preview.problem is not none { return }
    claims = @preview.claims()
    if @keeps_current {
      if workspace.change(:add_claims(claims)) { editing.close() }
    } else {
      editing.switch_to(changes.after(@base, :add_claims(claims)))
    }
  }

  <PasteDialog
    title="Paste claims"
    accept={if @keeps_current { "Add these claims" } else { "Start a new application" }}
    text={edit @text}
    preview={@preview}
    problem={@preview.problem}
    on.save={save()}
  >
    if not workspace.patent.claims.is_empty() {
      <label>
        <input type="checkbox" checked={edit @keeps_current}/>"Add them to the open application"
      </label>
    }
    if not @preview.readings.is_empty() {
      <div class="readings" role="group" aria-label="How the claims were read" tabindex="0">
        for reading in @preview.readings { <ReadClaim reading={reading}/> }
      </div>
    }
  </PasteDialog>
}

view ReadClaim(reading: Reading) {
  <div class="reading">
    <Dependence reading={reading}/>
    <ul>
      for index, feature in reading.content.features key index { <li>{feature.text}</li> }
    </ul>
  </div>
}

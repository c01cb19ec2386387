// The form that turns an application's text into claims, and shows how it was read.
import ./changes
import ./claim_text { Reading }
import ./editing
import ./form_dialog { FormDialog }
import ./paste_preview { Preview }
import ./patent { Patent }
import ./wording
import ./workspace

const sample = """
  1. A stool, comprising: a seat; and three legs.
  2. The stool of claim 1, wherein the legs fold.
  3. The stool of claim 1 or 2, further comprising a strap.
  """

pub view PasteForm() {
  var text = ""
  var keeps_current = workspace.patent.claims.is_empty()
  var has_tried = false
  live base = if @keeps_current { workspace.patent } else { Patent() }
  live preview = Preview(@base, @text)

  fn save() {
    @has_tried = true
    if @preview.problem is not none { return }
    claims = @preview.claims()
    if @keeps_current {
      if workspace.change(:add_claims(claims)) { editing.close() }
    } else {
      editing.switch_to(changes.after(@base, :add_claims(claims)))
    }
  }

  <FormDialog
    title="Paste claims"
    accept={if @keeps_current { "Add these claims" } else { "Start a new application" }}
    is_changed={not @text.is_blank()}
    problem={if @has_tried or not @text.is_blank() { @preview.problem } else { none }}
    on.save={save()}
  >
    <ListingField text={edit @text}/>
    if not workspace.patent.claims.is_empty() {
      <label>
        <input type="checkbox" checked={edit @keeps_current}/>"Add them to the open application"
      </label>
    }
    if not @preview.readings.is_empty() {
      <div class="readings" role="group" aria-label="How the claims were read" tabindex="0">
        for reading in @preview.readings { <ReadClaim reading={reading}/> }
      </div>
    }
    <LeftOut lines={@preview.left_out}/>
    <Doubts readings={@preview.readings}/>
  </FormDialog>
}

pub view ListingField(edit text: Text, ...textarea) {
  <label>
    "Numbered claims, in English"
    <textarea autofocus placeholder={sample} value={edit @text} ...></textarea>
  </label>
}

pub view LeftOut(lines: [Text]) {
  if not lines.is_empty() {
    <div class="left-out" role="group" aria-label="Lines that are left out" tabindex="0">
      <strong class="warning">"{lines.size.with_noun("line is", "lines are")} left out:"</strong>
      <ul>
        for index, line in lines key index { <li><q>{line}</q></li> }
      </ul>
    </div>
  }
}

pub view Doubts(readings: [Reading]) {
  doubtful = readings.filter(it => it.is_doubtful).map(it => it.number)
  joined = readings.filter(it => it.has_numbered_line).map(it => it.number)

  if not doubtful.is_empty() {
    <p class="alert warning">"The parents of {wording.claims(doubtful)} may have been misread."</p>
  }
  if not joined.is_empty() {
    <p class="alert warning">
      "A line that starts with a number was joined to {wording.claims(joined)}. "
      "It may be a claim of its own."
    </p>
  }
}

pub view Dependence(reading: Reading) {
  <strong>
    "Claim {reading.number} {wording.dependence(reading.content.parents.keys().sorted())}"
  </strong>
  if reading.is_doubtful { <span class="badge warning">"Check its parents"</span> }
  if reading.has_numbered_line { <span class="badge warning">"Check where it ends"</span> }
}

view ReadClaim(reading: Reading) {
  <div class="reading">
    <Dependence reading={reading}/>
    <ul>
      for index, feature in reading.content.features key index { <li>{feature.text}</li> }
    </ul>
  </div>
}

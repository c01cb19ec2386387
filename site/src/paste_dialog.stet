// All that the two forms which take a pasted listing have in common.
import ./claim_text { Reading }
import ./form_dialog { FormDialog }
import ./paste_preview { Preview }
import ./wording

const sample = """
  1. A stool, comprising: a seat; and three legs.
  2. The stool of claim 1, wherein the legs fold.
  3. The stool of claim 1 or 2, further comprising a strap.
  """

// The field for the `text`, then the form's own `children`, and then the warnings about the
// `preview`. An empty field's `problem` isn't shown until the person tries to save.
pub view PasteDialog(
  title: Str,
  accept: Str,
  edit text: Text,
  preview: Preview,
  problem: Str?,
  on.input,
  on.save,
  children: view(),
  is_wide: Bool = false,
) {
  var has_tried = false

  <FormDialog
    title={title}
    accept={accept}
    is_wide={is_wide}
    is_changed={not @text.is_blank()}
    problem={if @has_tried or not @text.is_blank() { problem } else { none }}
    on.save={
      @has_tried = true
      on.save()
    }
  >
    <label>
      "Numbered claims, in English"
      <textarea autofocus placeholder={sample} value={edit @text} on.input={on.input()}></textarea>
    </label>
    children()
    <LeftOut lines={preview.left_out}/>
    <Doubts readings={preview.readings}/>
  </FormDialog>
}

view LeftOut(lines: [Text]) {
  if not lines.is_empty() {
    <div class="left-out" role="group" aria-label="Lines that are left out" tabindex="0">
      <strong class="warning">"{lines.size.with_noun("line is", "lines are")} left out:"</strong>
      <ul>
        for index, line in lines key index { <li><q>{line}</q></li> }
      </ul>
    </div>
  }
}

view Doubts(readings: [Reading]) {
  misread = readings.filter(it => it.has_doubtful_parents).map(it => it.number)
  joined = readings.filter(it => it.has_doubtful_end).map(it => it.number)

  if not misread.is_empty() {
    <p class="alert warning">"The parents of {wording.claims(misread)} may have been misread."</p>
  }
  if not joined.is_empty() {
    <p class="alert warning">
      "A line that starts with a number was joined to {wording.claims(joined)}. "
      "It may be a claim of its own."
    </p>
  }
}

// The heading of one claim in a preview, with its flags.
pub view Dependence(reading: Reading) {
  <strong>
    "Claim {reading.number} {wording.dependence(reading.content.parents.keys().sorted())}"
  </strong>
  if reading.has_doubtful_parents { <span class="badge warning">"Check its parents"</span> }
  if reading.has_doubtful_end { <span class="badge warning">"Check where it ends"</span> }
}

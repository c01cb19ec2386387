// The form for adding or editing a claim.
import icons { Icon }
import extra/sortable { Sortable }
import widgets/combobox
import ./changes { Change }
import ./claim_draft { ClaimDraft, DraftRow }
import ./editing
import ./form_dialog { FormDialog }
import ./marks { DocumentTag, IconButton }
import ./patent { Claim, Number }
import ./same_words { tidy }
import ./selection
import ./workspace

// `first` is the claim as it was when the form opened. Another tab may change it meanwhile.
pub view ClaimForm(first_number: Number, first: Claim, is_new: Bool) {
  var number: Number? = first_number
  var draft = ClaimDraft(first)
  var typed_parent = ""
  var problem: Text? = none

  // The latest version that the person knows of, and so may replace without a warning.
  var last_seen: Claim? = first

  // The documents that the draft's wires were made for. A wire holds only a number, which another
  // tab may since have given to a different document.
  var first_documents = workspace.patent.documents

  live current: Claim? = workspace.patent.claims.get(first_number)
  live unpicked = tidy(@typed_parent)

  fn save() {
    @problem = problem_with_fields(@number, @unpicked)
    if @problem is none and not is_new {
      renew_wires()
      @problem = warn_of_other_tab()
    }

    if @problem is none and @number is some(chosen) { save_as(chosen) }
  }

  // This compares with `first`, and not with `last_seen`, since the draft still has that version's
  // wires. Their documents can go on changing after a warning, while the claim stays the same.
  fn renew_wires() {
    if @current == first { return }
    unchanged = @first_documents.filter((cited, it) => workspace.patent.documents.get(cited) == it)
    @draft.renew_wires(unchanged.keys(), @current?.features else [])
  }

  // This warns once of each version, so that saving again replaces it.
  fn warn_of_other_tab() -> Text? {
    if @current == @last_seen { return none }
    @last_seen = @current
    "This claim was changed in another tab. Save again to replace that version."
  }

  fn save_as(chosen: Number) {
    content = @draft.content()
    change: Change = if is_new {
      :add_claims([(chosen, content)])
    } else {
      :revise_claim(first_number, chosen, content)
    }

    @problem = workspace.try_change(change)
    if @problem is not none { return }
    selection.select_claim(chosen)
    editing.close()
  }

  <FormDialog
    title={if is_new { "New claim" } else { "Edit claim {first_number}" }}
    accept="Save claim"
    is_changed={@number != first_number or @draft.content() != first or not @unpicked.is_empty()}
    problem={@problem}
    on.save={save()}
  >
    <div class="naming">
      <label>"Number" <input inputmode="numeric" value={edit @number}/></label>
      <label>"Short name" <input autofocus value={edit @draft.title}/></label>
    </div>
    <Parents
      parents={edit @draft.parents}
      typed={edit @typed_parent}
      before={@number else first_number}
      own={first_number}
    />
    <Features draft={edit @draft}/>
  </FormDialog>
}

fn problem_with_fields(number: Number?, unpicked: Str) -> Text? {
  if number is none { return "Give the claim a number from 1 to 9999." }
  if unpicked.is_empty() { return none }
  "“{unpicked}” is typed in “Depends on”, but not picked. "
    + "Pick each parent from the list, or erase it."
}

// `typed` is the text in the field, which searches the list. Picking a parent clears it.
view Parents(edit parents: List<Number>, edit typed: Text, before: Number, own: Number) {
  live query = @typed.lower_ascii()
  live earlier = workspace.patent.claim_numbers().filter(it => it < before and it != own)
  live offered =
    @earlier.map(it => option(it)).filter(it => it.label.lower_ascii().contains(@query))

  <div class="field">
    <label for="parents">"Depends on"</label>
    <combobox.MultiSelect
      id="parents"
      chosen={@parents.map(it => option(it))}
      options={@offered}
      on.search={@typed = value}
      on.change={@parents = value.filter_map(it => Number.of(try it.value.to_int()))}
    />
    <small class="muted">
      "Leave this empty for an independent claim. Several parents are alternatives."
    </small>
  </div>
}

fn option(number: Number) -> combobox.Option {
  title = workspace.patent.claims.get(number)?.title else ""
  combobox.Option { value: "{number}", label: "{number} {title}".trim() }
}

view Features(edit draft: ClaimDraft) {
  fn add_row(at: Int) { Window.focus("feature-{@draft.insert_row(at)}") }

  <div class="field">
    <strong>"Its own features"</strong>
    <Sortable
      items={@draft.rows}
      id={it => it.id}
      name={it => it.feature.text}
      label="Features"
      by_handle_only={true}
      on.move={value.apply(edit @draft.rows, it => it.id)}
    >
      view row(it) {
        position = (@draft.rows.find_where(other => other.id == it.id) else return) + 1
        <div class="draft">
          <div class="draft-row">
            <textarea
              id="feature-{it.id}"
              rows="1"
              aria-label="Feature {position}"
              placeholder="One feature. Enter starts the next."
              value={it.feature.text}
              on.input={@draft.set_text(it.id, value)}
              on.keydown.enter.prevent={add_row(position)}
            ></textarea>
            <span class="tags">
              for document in it.feature.wires.keys().sorted() {
                <DocumentTag document={document}/>
              }
            </span>
            <IconButton
              label="Remove feature {position}"
              on.click={@draft.rows.retain(other => other.id != it.id)}
            >
              <Icon name={icons.x}/>
            </IconButton>
          </div>
          if it.is_reworded() and not it.feature.wires.is_empty() {
            <Rewording row={it} on.keep={@draft.set_keeps_wires(it.id, value)}/>
          }
        </div>
      }
    </Sortable>
    <button type="button" class="small add" on.click={add_row(@draft.rows.size)}>
      <Icon name={icons.plus}/>"Add a feature"
    </button>
  </div>
}

// Says what saving will do to a reworded feature's wires.
view Rewording(row: DraftRow, on.keep: Bool) {
  notice = if row.is_blank() {
    "Left blank, this feature will be removed with its wires."
  } else if row.keeps_wires {
    "This feature is reworded, and will keep its wires."
  } else {
    "This feature is reworded, and will lose its wires."
  }

  <div class="rewording">
    <small id="rewording-{row.id}" class="warning" role="status">{notice}</small>
    if not row.is_blank() {
      <label>
        <input
          type="checkbox"
          aria-describedby="rewording-{row.id}"
          checked={row.keeps_wires}
          on.change={on.keep(checked)}
        />
        "Keep its wires"
      </label>
    }
  </div>
}

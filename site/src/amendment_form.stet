// The form that takes in amended claims, and shows what will become of the search.
import ./amendment { AmendedClaim, Choices, Slot, Source, amend }
import ./claim_text { Reading }
import ./editing
import ./expansion { Place }
import ./marks { NewMark }
import ./matching { OldClaims }
import ./paste_dialog { Dependence, PasteDialog }
import ./paste_preview { Preview }
import ./patent { Number, Patent }
import ./source_picker { OldFeature, SourcePicker }
import ./standing { standing_of }
import ./survey { Alternative, Survey, survey }
import ./workspace

pub view AmendmentForm() {
  var text = ""
  var chosen = Choices {}
  var chosen_for = workspace.patent.claims

  // A choice knows an old feature only by its number, which another tab may give to another one.
  live choices = if @chosen_for == workspace.patent.claims { @chosen } else { Choices {} }
  live earlier = OldClaims(workspace.patent)
  live preview = Preview(Patent(), @text)
  live listing = @preview.claims()
  live amended = amend(@earlier, @listing, @choices) catch _ {
    panic("a listing that was read can stand by itself, and only old features are offered")
  }

  live found = try_survey(@amended.patent)
  live problem: Text? = if @found is none { workspace.too_tangled } else { @preview.problem }

  fn renew_choices() { (@chosen, @chosen_for) = (@choices, workspace.patent.claims) }

  fn keep(number: Number, is_kept: Bool) {
    renew_choices()
    if is_kept { @chosen.kept.add(number) } else { @chosen.kept.swap_remove(number) }
  }

  fn choose(slot: Slot, source: Source) {
    renew_choices()
    @chosen.sources[slot] = source
  }

  fn save() {
    if @problem is none and workspace.change(:replace(@amended.patent)) { editing.show_afresh() }
  }

  <PasteDialog
    title="Paste amended claims"
    accept="Take in these claims"
    is_wide={true}
    text={edit @text}
    preview={@preview}
    problem={@problem}
    on.input={@chosen = Choices {}}
    on.save={save()}
  >
    <small class="muted">
      "Paste the whole new listing. Words in [[double brackets]] are deleted, "
      "but struck-out words must be removed by hand."
    </small>
    if not @listing.is_empty() {
      <div class="amended" role="group" aria-label="The amended claims">
        for at, it in @amended.claims {
          <ClaimPreview
            claim={it}
            reading={@preview.readings[at]}
            alternatives={@found?.get(it.number) else []}
            on.keep={keep(it.number, value)}
            on.choose={choose(value.0, value.1)}
          />
        }
      </div>
      <Losses places={@amended.lost}/>
    }
    if @choices != @chosen {
      <p class="alert warning" role="alert">
        "The claims were changed in another tab, so your choices were cleared."
      </p>
    }
  </PasteDialog>
}

fn try_survey(patent: Patent) -> Survey? {
  survey(patent) catch _ { return none }
}

// There are no `alternatives` while the amendment is too tangled to judge.
view ClaimPreview(
  claim: AmendedClaim,
  reading: Reading,
  alternatives: [Alternative],
  on.keep: Bool,
  on.choose: (Slot, Source),
) {
  <div class="amended-claim" id="amended-{claim.number}">
    <div class="top">
      <div><Dependence reading={reading}/></div>
      if claim.closest is not none {
        <label>
          <input type="checkbox" checked={claim.is_kept} on.change={on.keep(checked)}/>
          "Keep my features"
        </label>
      }
    </div>
    <p class="shift">
      if claim.closest is some(closest) {
        "Closest to old claim {closest}: "
        <Heading alternatives={workspace.alternatives.get(closest) else []}/>
      } else {
        "No closest claim"
      }
      if not alternatives.is_empty() {
        " → once accepted: " <Heading alternatives={alternatives}/>
      }
    </p>
    for index, it in claim.features key index {
      place = Place { claim: claim.number, index }
      <div class="amended-feature">
        <small>{place.label()}</small>
        <p>
          if it.feature.is_new { <NewMark/>" " }
          {it.feature.text}
        </p>
        <SourcePicker
          place={place}
          text={it.feature.text}
          source={it.source}
          on.choose={on.choose((Slot { place, is_kept: claim.is_kept }, value))}
        />
      </div>
    }
    if claim.is_kept and not reading.content.features.is_empty() {
      <small class="muted replaced">
        "In place of the pasted: {reading.content.features.map(it => it.text).join("; ")}"
      </small>
    }
  </div>
}

view Heading(alternatives: [Alternative]) {
  standing = standing_of(alternatives)

  <b class="tinted is-{standing.name}">{standing.heading}</b>
}

view Losses(places: [Place]) {
  <div class="losses">
    if places.is_empty() {
      <strong>"No wires will be lost."</strong>
    } else {
      <strong class="warning">"Nothing takes from these, so their wires will be lost:"</strong>
      <ul>
        for place in places key place { <li><OldFeature place={place}/></li> }
      </ul>
    }
  </div>
}

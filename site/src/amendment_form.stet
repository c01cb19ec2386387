// The form that takes in amended claims, and shows what will become of the search.
import ./amendment { AmendedClaim, Choices, Source, amend }
import ./claim_text { Reading }
import ./editing
import ./expansion { Place, feature_at }
import ./form_dialog { FormDialog }
import ./marks { DocumentTag, NewMark }
import ./matching { OldClaims }
import ./paste_form { Dependence, Doubts, ListingField, preview_of }
import ./patent { Feature, Patent }
import ./standing { standing_of }
import ./survey { Alternative, Survey, survey }
import ./verdict
import ./workspace

pub view AmendmentForm() {
  var text = ""
  var has_tried = false
  live earlier = OldClaims(workspace.patent)
  live preview = preview_of(Patent(), @text)
  live listing = @preview.readings.map(it => (it.number, it.content))
  live amended = amend(@earlier, @listing, Choices {}) catch _ {
    panic("a listing that was read can stand by itself")
  }

  live found = try_survey(@amended.patent)
  live problem: Text? = if @found is none { workspace.too_tangled } else { @preview.problem }

  fn save() {
    @has_tried = true
    if @problem is none and workspace.change(:replace(@amended.patent)) { editing.show_afresh() }
  }

  <FormDialog
    title="Paste amended claims"
    accept="Take in these claims"
    is_wide={true}
    is_changed={not @text.is_blank()}
    problem={if @has_tried or not @text.is_blank() { @problem } else { none }}
    on.save={save()}
  >
    <ListingField text={edit @text}/>
    <small class="muted">
      "Paste the whole new listing. Words in [[double brackets]] are deleted, "
      "but struck-out words must be removed by hand."
    </small>
    if not @listing.is_empty() {
      <div class="amended" role="group" aria-label="The amended claims">
        for at, it in @amended.claims {
          <ClaimPreview
            claim={it}
            reading={@preview.readings[at]}
            alternatives={@found?.get(it.number) else []}
          />
        }
      </div>
      <Losses places={@amended.lost}/>
    }
    <Doubts readings={@preview.readings}/>
  </FormDialog>
}

fn try_survey(patent: Patent) -> Survey? {
  survey(patent) catch _ { return none }
}

// There are no `alternatives` while the amendment is too tangled to judge.
view ClaimPreview(claim: AmendedClaim, reading: Reading, alternatives: [Alternative]) {
  <div class="amended-claim" id="amended-{claim.number}">
    <div><Dependence reading={reading}/></div>
    <p class="shift">
      if claim.closest is some(closest) {
        "Closest to old claim {closest}: "
        <Heading alternatives={workspace.alternatives.get(closest) else []}/>
      } else {
        "No closest claim"
      }
      if not alternatives.is_empty() {
        " → once accepted: " <Heading alternatives={alternatives}/>
      }
    </p>
    for index, feature in claim.content.features key index {
      <FeaturePreview
        place={Place { claim: claim.number, index }}
        feature={feature}
        source={claim.sources[index]}
      />
    }
  </div>
}

view Heading(alternatives: [Alternative]) {
  standing = standing_of(alternatives)

  <b class="tinted is-{standing.name}">{standing.heading}</b>
}

view FeaturePreview(place: Place, feature: Feature, source: Source) {
  <div class="amended-feature">
    <small>{place.label()}</small>
    <p>
      if feature.is_new { <NewMark/>" " }
      {feature.text}
    </p>
    <div class="source">
      match source {
        :feature(it) => <OldFeature place={it}/>
        :nothing => "No source"
        :undecided => "Choose a source"
      }
    </div>
  </div>
}

view OldFeature(place: Place) {
  feature = feature_at(workspace.patent, place) else return

  <span class="old">
    <b>"Old {place.label()}"</b>" "<span class="words">{feature.text}</span>
    for document in verdict.sources(workspace.patent, place) {
      " "<DocumentTag document={document} passage={feature.wires[document]}/>
    }
  </span>
}

view Losses(places: [Place]) {
  <div class="losses">
    if places.is_empty() {
      <strong>"No wires will be lost."</strong>
    } else {
      <strong class="warning">"Nothing takes from these, so their wires will be lost:"</strong>
      <ul>
        for place in places key place { <li><OldFeature place={place}/></li> }
      </ul>
    }
  </div>
}

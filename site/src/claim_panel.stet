// Shows one alternative of a claim, with all that it inherits spelled out.
import icons { Icon }
import ./editing
import ./expansion { Place, expand, feature_at, places_in }
import ./marks { CoverageIcon, DocumentTag, FindingButton, IconButton, NewMark, Reach }
import ./patent { Number }
import ./reach
import ./selection
import ./survey
import ./verdict { judge, wired_documents }
import ./wording
import ./workspace

pub view ClaimPanel(number: Number, chain: [Number]) {
  content = workspace.patent.claims.get(number) else return
  verdict = judge(workspace.patent, chain)
  places = expand(workspace.patent, chain)

  <header>
    <h2>"Claim {number} " <span>{content.title}</span></h2>
    <IconButton label="Close" on.click={selection.clear()}><Icon name={icons.x}/></IconButton>
  </header>
  <Actions number={number}/>
  <Alternatives number={number} chain={chain}/>
  <p class="verdict tinted is-{verdict.coverage().name}" role="status">
    <CoverageIcon coverage={verdict.coverage()}/>
    <span>{wording.sentence(verdict)}</span>
  </p>
  <h3>"Expanded: {places.size.with_noun("feature", "features")}"</h3>
  <ol class="chain">
    for step in chain { <Step number={step} chain={chain}/> }
  </ol>
  if not places.is_empty() and not workspace.patent.documents.is_empty() {
    <h3>"What each document lacks"</h3>
    for document in workspace.patent.document_numbers() {
      <Shortfall document={document} chain={chain}/>
    }
  }
}

view Actions(number: Number) {
  <div class="actions">
    <button class="small" on.click={editing.edit_claim(number)}>
      <Icon name={icons.pencil}/>"Edit"
    </button>
    <button class="small" on.click={editing.add_claim([number])}>
      <Icon name={icons.corner_down_right}/>"Add dependent"
    </button>
    <button class="small" on.click={editing.delete_claim(number)}>
      <Icon name={icons.trash}/>"Delete"
    </button>
  </div>
}

view Alternatives(number: Number, chain: [Number]) {
  all = workspace.alternatives.get(number) else return

  if survey.total(all) == 1 { return }
  <h3>"{wording.alternative_count(survey.total(all))}, judged separately"</h3>
  <div class="alternatives">
    for finding in wording.findings(workspace.patent, all, survey.most_listed) key finding.chain {
      <FindingButton
        finding={finding}
        aria-pressed={finding.chain == chain}
        on.click={selection.select_chain(finding.chain)}
      />
    }
  </div>
}

// The features that one claim of the chain brings.
view Step(number: Number, chain: [Number]) {
  content = workspace.patent.claims.get(number) else return

  <li>
    <h4>
      if chain.last() == number { "Claim {number}'s own" } else { "From claim {number}" }
    </h4>
    if content.parents.size > 1 {
      <div class="fork">
        "read on claim"
        for parent in content.parents.keys().sorted() {
          <button
            class="small"
            aria-label="Read claim {number} on claim {parent}"
            aria-pressed={selection.has_link(parent, number)}
            on.click={selection.select_parent(parent, number)}
          >
            "{parent}"
          </button>
        }
      </div>
    }
    if content.features.is_empty() { <p class="muted">"This claim adds no features."</p> }
    for place in places_in(workspace.patent, number) key place.index { <Included place={place}/> }
  </li>
}

view Included(place: Place) {
  feature = feature_at(workspace.patent, place) else return

  <div class="included">
    <small>{place.label()}</small>
    <p>
      if feature.is_new { <NewMark/>" " }
      {feature.text}
    </p>
    <span class="wired">
      for document in wired_documents(workspace.patent, place) {
        <DocumentTag document={document} passage={feature.wires.get(document) else ""}/>
      }
      if feature.wires.is_empty() { <em class="tinted is-unfound">"unfound"</em> }
    </span>
  </div>
}

view Shortfall(document: Number, chain: [Number]) {
  comparison = reach.compare(workspace.patent, document, chain)

  <div class="shortfall">
    <DocumentTag document={document}/>
    <Reach document={document} disclosed={comparison.disclosed}/>
    <small>
      if comparison.has_everything {
        <b>"nothing"</b>
      } else {
        {wording.labels(comparison.lacking)}
      }
    </small>
  </div>
}

// Sums up where all the claims stand, while nothing is selected.
import icons { Icon }
import ./editing
import ./expansion { feature_at }
import ./patent { Number }
import ./selection
import ./standing { Standing, is_partly_single, standing_of }
import ./verdict { unfound_features }
import ./wording
import ./workspace

fn claims_with(standing: Standing) -> List<Number> {
  workspace.alternatives.filter((_, all) => standing_of(all) == standing).keys()
}

pub view Overview() {
  <header>
    <h2>
      {workspace.patent.claims.size.with_noun("claim", "claims")} <span>
        " against {workspace.patent.documents.size.with_noun("document", "documents")}"
      </span>
    </h2>
  </header>
  if not workspace.patent.claims.is_empty() {
    <Standings/>
    <Unfound/>
  }
  <h3>"How it works"</h3>
  <ul class="hints">
    <li><b>"Select a claim"</b>" to spell out all that it inherits."</li>
    <li>
      <b>"Click a socket"</b>
      " beside a feature to wire a document to it, or drag the document there."
    </li>
    <li><b>"Drag a claim's ⊕"</b>" to a later claim, which then depends on it."</li>
  </ul>
  <button class="paste" on.click={editing.paste_claims()}>
    <Icon name={icons.clipboard_paste}/>"Paste your own claims"
  </button>
}

view Standings() {
  <div class="bar" aria-hidden="true">
    for standing in Standing.all {
      for number in claims_with(standing) { <i class="is-{standing.name}"></i> }
    }
  </div>
  for standing in Standing.all {
    numbers = claims_with(standing)
    if numbers.is_empty() { continue }
    <div class="standing is-{standing.name}">
      <strong>{standing.heading}</strong>
      <span>
        for number in numbers {
          <button
            class="plain"
            aria-label="Expand claim {number}"
            on.click={selection.select_claim(number)}
          >
            "{number}"
          </button>
        }
      </span>
    </div>
    if standing == :mixed { <PartlySingle/> }
  }
}

view PartlySingle() {
  numbers = workspace.alternatives.filter((_, all) => is_partly_single(all)).keys()

  if numbers.is_empty() { return }
  <p class="partly is-single">
    if numbers.size == 1 {
      "Claim {numbers[0]} has"
    } else {
      "Claims {wording.ranges(numbers)} each have"
    }
    " an alternative covered by one document."
  </p>
}

view Unfound() {
  places = unfound_features(workspace.patent)

  <h3>"Features still unfound"</h3>
  if places.is_empty() { <p class="muted">"There are none."</p> }
  for place in places key place {
    <button class="plain missing is-unfound" on.click={selection.select_claim(place.claim)}>
      <b>{place.label()}</b>
      <span>{feature_at(workspace.patent, place)?.text else ""}</span>
    </button>
  }
}

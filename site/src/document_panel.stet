// Shows one document, with every feature to tick off while reading it.
import icons { Icon }
import ./editing
import ./expansion { Place, feature_at, places_in }
import ./marks { IconButton, ink }
import ./patent { Number }
import ./saved_field { SavedField }
import ./selection
import ./wording
import ./workspace

pub view DocumentPanel(document: Number) {
  details = workspace.patent.documents.get(document) else return

  <header>
    <h2>"D{document} " <span>{details.title}</span></h2>
    <IconButton label="Close" on.click={selection.clear()}><Icon name={icons.x}/></IconButton>
  </header>
  <p class="muted reference">{details.reference}</p>
  <div class="actions">
    <button class="small" on.click={editing.edit_document(document)}>
      <Icon name={icons.pencil}/>"Edit"
    </button>
    <button class="small" on.click={editing.delete_document(document)}>
      <Icon name={icons.trash}/>"Delete"
    </button>
  </div>
  <MainBox document={document}/>
  <p class="extent tinted ink-{ink(document)}" role="status">
    {wording.extent(workspace.alternatives, document)}
  </p>
  for number in workspace.patent.claim_numbers() {
    places = places_in(workspace.patent, number)
    if not places.is_empty() { <h3>"What it discloses of claim {number}"</h3> }
    for place in places key place.index { <Disclosure document={document} place={place}/> }
  }
}

view MainBox(document: Number) {
  <div class="main-box">
    <label>
      <input
        type="checkbox"
        aria-describedby="main-hint"
        checked={workspace.patent.main_document == document}
        on.change={workspace.change(:set_main(if checked { document } else { none }))}
      />
      "Main document"
    </label>
    <small id="main-hint" class="muted">
      "Combinations start from it, unless it would add nothing."
    </small>
  </div>
}

view Disclosure(document: Number, place: Place) {
  feature = feature_at(workspace.patent, place) else return

  <div class="disclosure ink-{ink(document)}">
    <label>
      <input
        type="checkbox"
        checked={feature.wires.has(document)}
        on.change={workspace.set_wired(document, place, checked)}
      />
      <span><small>"{place.label()} "</small>{feature.text}</span>
    </label>
    if feature.wires.get(document) is some(passage) {
      <SavedField
        class="passage"
        label="Passage for {place.label()}"
        placeholder="Where?"
        saved={passage}
        change_to={text => :cite(document, place, text)}
      />
    }
  </div>
}

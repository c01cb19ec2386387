// The diagram's boxes: one for each claim, and a card for each document.
import icons { Icon }
import ./editing
import ./expansion { Place, feature_at }
import ./layout { ClaimBox, FeatureRow }
import ./marks { DocumentTag, FindingButton, NewMark, ink }
import ./patent { Number }
import ./selection
import ./wiring
import ./wording { Finding }
import ./workspace

pub view DocumentCard(number: Number, lane: Int) {
  document = workspace.patent.documents.get(number) else return
  is_main = workspace.patent.main_document == number

  <button
    class="plain document ink-{ink(number)}"
    class.selected={selection.document == number}
    aria-label="D{number}: {document.title}"
    aria-describedby={if is_main { "main-mark" } else { none }}
    id="document-{number}"
    style.left="{layout.card_x(lane)}px"
    style.width="{layout.card_width}px"
    style.height="{layout.card_height}px"
    on.click={selection.select_document(number)}
    on.dblclick={editing.edit_document(number)}
    on.pointerdown={wiring.grab(:document(number), event)}
  >
    <DocumentTag document={number}/>
    <span class="names">
      <strong class="clipped">{document.title}</strong>
      <small class="clipped">{document.reference}</small>
    </span>
    if is_main { <span id="main-mark" class="main-mark">"Main"</span> }
  </button>
}

// This holds the first document's place until there is one.
pub view VacantCard() {
  <button
    class="plain vacant"
    style.width="{layout.card_width}px"
    style.height="{layout.card_height}px"
    on.click={editing.add_document()}
  >
    <Icon name={icons.file_plus}/>"Add an earlier document"
  </button>
}

pub view ClaimCard(box: ClaimBox, documents: [Number], findings: [Finding]) {
  content = workspace.patent.claims.get(box.number) else return

  <div
    class="claim"
    class.faded={selection.leaves_out(box.number)}
    class.selected={selection.chain.last() == box.number}
    class.target={wiring.planned is some(:link(_, child)) and child == box.number}
    id="claim-{box.number}"
    style.left="{box.x}px"
    style.top="{box.y}px"
    style.width="{layout.box_width}px"
  >
    <button
      class="plain heading"
      style.height="{layout.header_height}px"
      aria-label="Claim {box.number}: {content.title}"
      on.click={selection.select_claim(box.number)}
      on.dblclick={editing.edit_claim(box.number)}
    >
      <b>"{box.number}"</b>
      <span class="clipped">{content.title}</span>
    </button>
    <Outlet number={box.number}/>
    for row in box.rows key row.place.index { <FeatureLine row={row} documents={documents}/> }
    for finding in findings key finding.chain {
      <FindingButton
        finding={finding}
        style.height="{layout.finding_height}px"
        on.click={selection.select_chain(finding.chain)}
      />
    }
  </div>
}

view Outlet(number: Number) {
  <button
    class="plain outlet"
    aria-label="Add a claim that depends on claim {number}"
    data-tip="Click for a new dependent claim, or drag to an existing one"
    on.click={editing.add_claim([number])}
    on.pointerdown={wiring.grab(:parent(number), event)}
  >
    <Icon name={icons.plus}/>
  </button>
}

view FeatureLine(row: FeatureRow, documents: [Number]) {
  feature = feature_at(workspace.patent, row.place) else return

  <div
    class="feature"
    class.target={wiring.planned is some(:wire(_, place)) and place == row.place}
    class.is-unfound={feature.wires.is_empty()}
    style.height="{row.height()}px"
  >
    <span class="margin">
      <span class="label">{row.place.label()}</span>
      if feature.is_new { <NewMark/> }
    </span>
    <span class="text lines-{row.lines}" title={feature.text}>{feature.text}</span>
    <span class="sockets" style.padding-left="{layout.lane_margin}px">
      for document in documents {
        <Socket document={document} place={row.place} passage={feature.wires.get(document)}/>
      }
    </span>
  </div>
}

// Where a document's lane crosses a feature. There's a `passage` if the two are wired together.
view Socket(document: Number, place: Place, passage: Str?) {
  label = "D{document} discloses {place.label()}"
  tip = match passage {
    none => "Wire D{document} to {place.label()}"
    some("") => label
    some(text) => "{label} at {text}"
  }

  <button
    class="plain socket ink-{ink(document)}"
    style.width="{layout.lane_width}px"
    aria-label={label}
    aria-pressed={passage is not none}
    data-tip={tip}
    on.click={workspace.set_wired(document, place, passage is none)}
  >
    <span>"{document}"</span>
  </button>
}

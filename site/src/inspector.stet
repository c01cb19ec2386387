// The panel beside the diagram.
import ./claim_panel { ClaimPanel }
import ./document_panel { DocumentPanel }
import ./overview { Overview }
import ./selection

pub view Inspector() {
  <aside class="inspector" aria-label="Details" tabindex="-1">
    if selection.chain.last() is some(number) {
      <ClaimPanel number={number} chain={selection.chain}/>
    } else if selection.document is some(document) {
      <DocumentPanel key={document} document={document}/>
    } else {
      <Overview/>
    }
  </aside>
}

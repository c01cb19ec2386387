// The panel beside the diagram.
import ./claim_panel { ClaimPanel }
import ./document_panel { DocumentPanel }
import ./overview { Overview }
import ./selection

pub view Inspector() {
  task start_at_top {
    restart on selection.chain.last(), selection.document

    Window.scroll("inspector", 0, 0)
  }

  <aside id="inspector" class="inspector" aria-label="Details" tabindex="-1">
    if selection.chain.last() is some(number) {
      <ClaimPanel number={number} chain={selection.chain}/>
    } else if selection.document is some(document) {
      <DocumentPanel key={document} document={document}/>
    } else {
      <Overview/>
    }
  </aside>
}

// The panel beside the diagram.
import ./claim_panel { ClaimPanel }
import ./selection

pub view Inspector() {
  <aside class="inspector" aria-label="Details" tabindex="-1">
    if selection.chain.last() is some(number) {
      <ClaimPanel number={number} chain={selection.chain}/>
    } else {
      <p class="muted">"Select a claim to see all that it inherits."</p>
    }
  </aside>
}

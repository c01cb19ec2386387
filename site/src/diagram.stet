// The diagram of claims and documents.
import ./boxes { ClaimCard, DocumentCard }
import ./layout
import ./lines { Lines }
import ./wording
import ./workspace

live findings = Map.of(workspace.alternatives.keys(), number => {
  (number, wording.findings(workspace.patent, workspace.alternatives[number]))
})

live plan =
  layout.lay_out(workspace.patent, Map.of_pairs(@findings.map((number, all) => (number, all.size))))

pub view Diagram() {
  <div class="canvas">
    <div class="drawing">
      <Lines plan={@plan}/>
      for lane, number in @plan.documents key number { <DocumentCard number={number} lane={lane}/> }
      for box in @plan.boxes {
        <ClaimCard
          box={box}
          documents={@plan.documents}
          findings={@findings.get(box.number) else []}
        />
      }
    </div>
  </div>
}

// Draws the links between claims, and the wires from documents to features.
import ./layout { Layout }
import ./marks { ink }
import ./paths
import ./verdict { discloses }
import ./workspace

pub view Lines(plan: Layout) {
  <svg class="lines" width={plan.width} height={plan.height} aria-hidden="true">
    <Wires plan={plan}/>
    <Links plan={plan}/>
  </svg>
}

view Wires(plan: Layout) {
  for lane, document in plan.documents key document {
    for box in plan.boxes {
      for row in box.rows key row.place.index {
        if not discloses(workspace.patent, document, row.place) { continue }
        <path
          class="wire ink-{ink(document)}"
          d={paths.of_wire(lane, layout.socket(box, row, lane))}
        />
      }
    }
  }
}

view Links(plan: Layout) {
  for link in plan.links key (link.parent, link.child) {
    tip = link.stops.last() else continue
    <path class="dependency" d={paths.of_link(link)}/>
    <path class="arrow" d="M{tip.x} {tip.y} l-8 -5 v10 z"/>
  }
}

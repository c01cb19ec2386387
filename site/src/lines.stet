// Draws the links between claims, and the wires from documents to features.
import icons { Icon }
import ./layout { Layout }
import ./marks { ink }
import ./paths
import ./selection
import ./verdict { discloses }
import ./wiring
import ./workspace

// Lines share their tracks, so the faded ones are drawn first and the lit ones over them.
pub view Lines(plan: Layout) {
  <svg class="lines" width={plan.width} height={plan.height} aria-hidden="true">
    for is_lit in [false, true] {
      <g class={if is_lit { "lit" } else { "faded" }}>
        <Wires plan={plan} is_lit={is_lit}/>
        <Links plan={plan} is_lit={is_lit}/>
      </g>
    }
  </svg>
}

view Wires(plan: Layout, is_lit: Bool) {
  for lane, document in plan.documents key document {
    for box in plan.boxes {
      if selection.lights_wire(document, box.number) != is_lit { continue }
      for row in box.rows key row.place.index {
        if not discloses(workspace.patent, document, row.place) { continue }
        socket = layout.socket(box, row, lane)
        <path class="wire ink-{ink(document)}" d={paths.of_wire(lane, socket)}/>
      }
    }
  }
}

view Links(plan: Layout, is_lit: Bool) {
  for link in plan.links key (link.parent, link.child) {
    if (selection.chain.is_empty() or selection.has_link(link.parent, link.child)) != is_lit {
      continue
    }
    tip = link.stops.last() else continue
    <path class="dependency" d={paths.of_link(link)}/>
    <path class="arrow" d="M{tip.x} {tip.y} l-8 -5 v10 z"/>
  }
}

view LooseEnd() {
  start = wiring.fixed_end else return
  end = wiring.loose_end else return

  if wiring.held is some(:document(number)) {
    <path class="loose ink-{ink(number)}" d={paths.of_loose_end(start, end)}/>
  } else {
    <path class="loose" d={paths.of_loose_end(start, end)}/>
  }
}

// This goes over the boxes. It has the line that's being dragged, and a button to cut each link
// that leads to the selected claim.
pub view Overlay(plan: Layout) {
  <svg class="lines" width={plan.width} height={plan.height} aria-hidden="true"><LooseEnd/></svg>
  for link in plan.links key (link.parent, link.child) {
    if selection.chain.last() != link.child { continue }
    [.., before, last] = link.stops else continue
    label = "Cut claim {link.child} from claim {link.parent}"
    <button
      class="plain cut"
      style.left="{last.x - layout.column_gap}px"
      style.top="{before.y}px"
      aria-label={label}
      data-tip={label}
      on.click={workspace.change(:unlink(link.parent, link.child))}
    >
      <Icon name={icons.scissors}/>
    </button>
  }
}

// What the diagram has to draw for the patent that's open.
import ./layout { lay_out }
import ./wording
import ./workspace

// A claim's box has a line for each alternative, unless there are more than this.
const most_findings = 3

pub live findings = Map.of_pairs(
  workspace.alternatives.map(
    (number, all) => (number, wording.findings(workspace.patent, all, most_findings))
  )
)

live finding_counts = Map.of_pairs(@findings.map((number, lines) => (number, lines.size)))

pub live plan = lay_out(workspace.patent, @finding_counts)

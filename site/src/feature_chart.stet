// Charts each feature against each document, with the passages that disclose it.
import extra/data_table { DataTable, FilterOption, column }
import ./chart_rows { FeatureEntry, feature_entries }
import ./coverage_chart
import ./expansion { Place, feature_at }
import ./marks { NewMark, ink }
import ./patent { Number }
import ./workspace

const statuses = [
  FilterOption { value: "true", label: "Found" },
  FilterOption { value: "false", label: "Unfound" },
]

pub view FeatureChart() {
  live entries = feature_entries(workspace.patent)
  live columns = [
    column("position", "No.", cell_class: "card-top", searchable: false),
    column("text", "Feature", cell_class: "wrap"),
    column("heirs", "Inherited by", sortable: false, width: 96),
    column("is_found", "Status", options: statuses),
  ] + coverage_chart.document_columns
  live table = data_table.table(@entries, entry => entry.place.label(), @columns)

  <DataTable table={@table} label="Features and their documents" empty="There are no features yet.">
    view cell(entry, field) { <Cell entry={entry} field={field}/> }
  </DataTable>
}

view Cell(entry: FeatureEntry, field: Str) {
  match field {
    "position" => <b>{entry.place.label()}</b>
    "text" => <span class="wording">
      if entry.is_new { <NewMark/>" " }
      {entry.text}
    </span>
    "heirs" => <span class="heirs">{entry.heirs}</span>
    "is_found" => if entry.is_found {
      "Found"
    } else {
      <b class="pill tinted is-unfound">"Unfound"</b>
    }
    else => if coverage_chart.document_in(field) is some(document) {
      <Passage document={document} place={entry.place}/>
    }
  }
}

view Passage(document: Number, place: Place) {
  passage = feature_at(workspace.patent, place)?.wires.get(document)

  <button
    class="plain pill toggle ink-{ink(document)}"
    class.tinted={passage is not none}
    aria-label="D{document} discloses {place.label()}"
    aria-pressed={passage is not none}
    on.click={workspace.set_wired(document, place, passage is none)}
  >
    if passage is some(text) { "✓ {text}" } else { "–" }
  </button>
}

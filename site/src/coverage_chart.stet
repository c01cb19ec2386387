// Charts each alternative of each claim against each document.
import extra/data_table { Column, DataTable, FilterOption, column }
import ./chart_rows { CoverageRow, coverage_rows }
import ./marks { FindingButton, Reach }
import ./patent { Number }
import ./reach
import ./selection
import ./verdict { Coverage, judge }
import ./wording { Finding }
import ./workspace

const coverages = Coverage.all.map(it => FilterOption { value: it.name, label: it.label })

// A document's column has the document's number as its field.
pub live document_columns: List<Column> = workspace.patent.document_numbers().map(number => {
  column(
    "{number}",
    "D{number} {workspace.patent.documents[number].title}",
    width: 124,
    has_data: false,
  )
})

pub fn document_in(field: Str) -> Number? { Number.of(try field.to_int()) }

pub view CoverageChart() {
  live rows = coverage_rows(workspace.patent, workspace.alternatives)
  live columns = [
    column("claim", "Claim", width: 72, cell_class: "card-top"),
    column("title", "Name", width: 160, cell_class: "card-top"),
    column("route", "Chain", sortable: false, cell_class: "wrap"),
    column("coverage", "Verdict", options: coverages),
  ] + @document_columns
  live table = data_table.table(@rows, row => row.route, @columns)

  <DataTable table={@table} label="Coverage of the claims" empty="There are no claims yet.">
    view cell(row, field) { <Cell row={row} field={field}/> }
  </DataTable>
}

view Cell(row: CoverageRow, field: Str) {
  match field {
    "claim" => <b class.current={selection.chain == row.chain}>"{row.claim}"</b>
    "title" => "{row.title}"
    "route" => {
      {row.route}
      if row.count > 1 {
        <small class="alike">" one of {wording.count(row.count)} alike"</small>
      }
    }
    "coverage" => {
      text = wording.brief(judge(workspace.patent, row.chain))
      <FindingButton
        class="pill"
        finding={Finding { chain: row.chain, coverage: row.coverage, text }}
        on.click={selection.select_chain(row.chain)}
      />
    }
    else => if document_in(field) is some(document) {
      <Score chain={row.chain} document={document}/>
    }
  }
}

view Score(chain: [Number], document: Number) {
  comparison = reach.compare(workspace.patent, document, chain)

  <span class="score" class.whole={comparison.has_everything}>
    <Reach document={document} disclosed={comparison.disclosed}/>
    <small>"{comparison.found} of {comparison.disclosed.size}"</small>
  </span>
}

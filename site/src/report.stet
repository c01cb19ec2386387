// Writes out the findings as plain text, to quote in a letter.
import ./chart_rows { coverage_rows }
import ./expansion { Place, expand, feature_at }
import ./patent { Number, Patent }
import ./survey { Survey }
import ./verdict { judge, wired_documents }
import ./wording

pub fn report(patent: Patent, found: Survey) -> Text {
  documents = patent.document_numbers().map(number => document_line(patent, number))
  verdicts = coverage_rows(patent, found).map(row => {
    alike = if row.count > 1 { ", one of {wording.count(row.count)} alike" } else { "" }
    route = if row.chain.size > 1 { row.route + alike } else { "" }
    "{with_note("Claim {row.claim}", route)}: {wording.sentence(judge(patent, row.chain))}"
  })

  features = expand(patent, patent.claim_numbers()).map(place => feature_line(patent, place))
  "{title_of(patent)}\n"
    + section("DOCUMENTS", documents)
    + section("CLAIMS", verdicts)
    + section("FEATURES", features)
}

pub fn title_of(patent: Patent) -> Str {
  if patent.title.is_blank() { "Untitled application" } else { patent.title }
}

fn document_line(patent: Patent, number: Number) -> Text {
  document = patent.documents[number]
  line = with_note("D{number} {document.title}", document.reference)
  if patent.main_document == number { "{line} [Main]" } else { line }
}

fn feature_line(patent: Patent, place: Place) -> Text {
  feature = feature_at(patent, place) else panic("expand gives only features that exist")
  cited = wired_documents(patent, place)
    .map(document => with_note("D{document}", feature.wires[document]))
  label = if feature.is_new { "{place.label()} [New]" } else { place.label() }
  "{label} {feature.text}: {if cited.is_empty() { "UNFOUND" } else { cited.join(", ") }}"
}

fn with_note(text: Str, note: Str) -> Text {
  if note.is_empty() { text } else { "{text} ({note})" }
}

fn section(heading: Str, lines: [Text]) -> Text {
  "\n{heading}\n{if lines.is_empty() { "None." } else { lines.join("\n") }}\n"
}

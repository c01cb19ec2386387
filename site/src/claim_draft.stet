// A claim as it stands in its form, before it's saved.
import ./patent { Claim, Feature, Number }
import ./same_words { tidy, words_key }

// The id lets a row keep its field and its wires when the rows are put in another order. The
// wires were made for `saved_text`, and `keeps_wires` says that they suit the new words too.
pub data DraftRow {
  key id: Int,
  feature: Feature,
  saved_text: Text = "",
  keeps_wires: Bool = false,
}

pub fn DraftRow.is_reworded(self) -> Bool { words_key(@feature.text) != words_key(@saved_text) }

pub fn DraftRow.is_blank(self) -> Bool { tidy(@feature.text).is_empty() }

fn DraftRow.finished(self) -> Feature {
  wires = if @is_reworded() and not @keeps_wires { Map() } else { @feature.wires }
  Feature { ..@feature, text: tidy(@feature.text), wires }
}

pub data ClaimDraft { title: Text, parents: List<Number>, rows: List<DraftRow> }

pub fn ClaimDraft.new(content: Claim) -> ClaimDraft {
  features = if content.features.is_empty() { [Feature { text: "" }] } else { content.features }
  rows = List.filled_by(features.size, id => {
    DraftRow { id, feature: features[id], saved_text: features[id].text }
  })

  ClaimDraft { title: content.title, parents: content.parents.keys().sorted(), rows }
}

// Adds a blank row at a position, and returns its id.
pub fn ClaimDraft.insert_row(edit self, at: Int) -> Int {
  id = (@rows.map(row => row.id).max() else 0) + 1
  @rows.insert(at, DraftRow { id, feature: Feature { text: "" } })
  id
}

// Typing the old words back clears `keeps_wires`, so the next rewording is asked about afresh.
pub fn ClaimDraft.set_text(edit self, id: Int, text: Str) {
  if edit @rows.first_where(row => row.id == id) is some(row) {
    row.feature.text = text
    if not row.is_reworded() { row.keeps_wires = false }
  }
}

pub fn ClaimDraft.set_keeps_wires(edit self, id: Int, keeps_wires: Bool) {
  if edit @rows.first_where(row => row.id == id) is some(row) { row.keeps_wires = keeps_wires }
}

// Another tab may have given a document's number to a different one. So a row keeps only the wires
// of the `unchanged` documents, and takes the rest from the `saved` feature that it began as. It
// takes that one's mark too, since the other tab may have taken in an amendment.
pub fn ClaimDraft.renew_wires(edit self, unchanged: [Number], saved: [Feature]) {
  for edit row in @rows {
    row.feature.wires.retain((document, _) => unchanged.has(document))
    twin = saved.first_where(it => it.text == row.saved_text) else continue
    row.feature.is_new = twin.is_new
    for document, passage in twin.wires {
      if not unchanged.has(document) { row.feature.wires[document] = passage }
    }
  }
}

// Rows that were left blank are dropped.
pub fn ClaimDraft.content(self) -> Claim {
  spec filled = @rows.filter(row => not tidy(row.feature.text).is_empty())
  claim result.features.map(it => it.text) == filled.map(row => tidy(row.feature.text))
  claim result.features.map(it => it.is_new) == filled.map(row => row.feature.is_new)

  // A wire is never saved against other words than it was made for, unless the person says so.
  // Every other feature has just the wires and passages that it had.
  claim every at, row in filled {
    if words_key(row.feature.text) == words_key(row.saved_text) or row.keeps_wires {
      identical(result.features[at].wires, row.feature.wires)
    } else {
      result.features[at].wires.is_empty()
    }
  }

  features = @rows.filter(row => not row.is_blank()).map(row => row.finished())
  Claim { title: tidy(@title), parents: Set.of(@parents), features }
}

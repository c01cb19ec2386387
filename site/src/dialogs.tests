// A form that's open in one tab, while another tab changes what it's about.
import test_tabs { BrowserTab, css, open_tab }
import ./changes { Change }
import ./example { plant_pot }
import ./expansion { Place }
import ./page_helpers { add_document, store, stored }
import ./patent { Document }

with test_tabs

// The new document gets the number that the deleted one had.
fn replace_moreau_with_novak(tab: BrowserTab) {
  tab.click("D4: Moreau")
  tab.click("Delete")
  add_document(tab, "Novak")
}

test "a claim's form doesn't hand a deleted document's wires to the next with its number" {
  tab = open_tab("/")
  tab.double_click("Claim 7: Solar rim")
  replace_moreau_with_novak(open_tab("/"))
  tab.click("Save claim")
  tab.click("Save claim")
  expect tab.is_visible("D4: Novak") and tab.texts(css("#claim-7 .finding")) == ["7.1 unfound"]
}

test "a document's form warns before it overwrites another that has taken its number" {
  tab = open_tab("/")
  tab.double_click("D4: Moreau")
  other = open_tab("/")
  replace_moreau_with_novak(other)
  tab.click("Save document")
  expect other.is_visible("D4: Novak")
  expect tab.texts(css(".problem"))
    == ["D4 was changed in another tab, and is now Novak. Save again to rename it."]
  tab.click("Save document")
  expect other.is_visible("D4: Moreau")
}

test "a document's form warns before it adds back one that was deleted, without its wires" {
  tab = open_tab("/")
  tab.double_click("D4: Moreau")
  other = open_tab("/")
  other.click("D4: Moreau")
  other.click("Delete")
  tab.click("Save document")
  expect tab.texts(css(".problem"))
    == ["D4 was deleted in another tab. Save again to add it back, without its wires."]
  expect not other.is_visible("D4: Moreau")
  tab.click("Save document")
  expect tab.is_visible("D4: Moreau") and tab.texts(css("#claim-7 .finding")) == ["7.1 unfound"]
}

const solar_cell = Place { claim: 7, index: 0 }
const novak = Change.put_document(4, Document { title: "Novak" })
const renaming = Change.put_document(4, Document { title: "Moreau et al." })

// What another tab does, and then the documents that truly disclose 7.1, with their passages.
const meddling: List<(List<Change>, List<Text>)> = [
  ([:delete_document(4)], []),
  ([:delete_document(4), novak], []),
  ([:delete_document(4), novak, :wire(4, solar_cell)], ["Novak: "]),
  ([:delete_document(4), novak, :delete_claim(7)], []),
  ([renaming], ["Moreau et al.: fig. 3"]),
  ([renaming, :link(2, 7)], ["Moreau et al.: fig. 3"]),
  ([:delete_claim(7)], ["Moreau: fig. 3"]),
]

fn save_elsewhere(tab: BrowserTab, steps: [Change]) {
  var patent = copy plant_pot
  for step in steps { patent = changes.after(patent, step) }
  store(tab, patent)
}

// Saves claim 7's form after another tab has taken these steps, and lists the wires of 7.1.
fn wires_once_saved(tab: BrowserTab, steps: [Change]) -> List<Text> {
  save_elsewhere(tab, steps)
  tab.click("Save claim")
  if tab.count(css(".problem")) > 0 { tab.click("Save claim") }
  patent = stored(tab)
  wires = patent.claims[7].features[0].wires
  wires.map((number, passage) => "{patent.documents[number].title}: {passage}")
}

test "whatever another tab does, a saved claim is wired to just the documents that disclose it" {
  set_time_limit(120s)
  (steps, expected) = meddling[each(0..meddling.size)]
  tab = open_tab("/")
  tab.double_click("Claim 7: Solar rim")
  tab.type("Short name", "Sunny rim")
  expect wires_once_saved(tab, steps) == expected
  expect stored(tab).claims[7].title == "Sunny rim"
}

test "a claim's form doesn't wire a document that takes the number of another after its warning" {
  set_time_limit(120s)
  tab = open_tab("/")
  tab.double_click("Claim 7: Solar rim")
  unwiring = Change.unwire(4, solar_cell)
  save_elsewhere(tab, [unwiring])
  tab.click("Save claim")
  expect tab.has_text(css(".problem"), "changed in another tab")

  // This leaves claim 7 as it was at the warning, but the form still has its wire to Moreau.
  save_elsewhere(tab, [unwiring, :delete_document(4), novak])
  tab.click("Save claim")
  expect tab.count(css("dialog")) == 0 and stored(tab).claims[7].features[0].wires.is_empty()
}

test "whatever another tab does, a reworded feature keeps its wires just when the box is ticked" {
  set_time_limit(120s)
  (steps, expected) = meddling[each(0..meddling.size)]
  keeps_wires = each(false, true)
  tab = open_tab("/")
  tab.double_click("Claim 7: Solar rim")
  tab.type("Feature 1", "a solar panel")
  if keeps_wires { tab.click("Keep its wires") }
  expect wires_once_saved(tab, steps) == if keeps_wires { expected } else { [] }
  expect stored(tab).claims[7].features[0].text == "a solar panel"
}

test "whatever another tab does, a document's form warns just when that document has changed" {
  set_time_limit(120s)
  steps = meddling[each(0..meddling.size)].0
  tab = open_tab("/")
  tab.double_click("D4: Moreau")
  tab.type("Name", "Moreau & Fils")
  save_elsewhere(tab, steps)
  before = stored(tab)
  tab.click("Save document")
  if before.documents.get(4) != plant_pot.documents[4] {
    expect stored(tab) == before and tab.has_text(css(".problem"), "in another tab")
    tab.click("Save document")
  }

  expect stored(tab).documents[4].title == "Moreau & Fils" and stored(tab).claims == before.claims
}

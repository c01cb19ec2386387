import json
import test_tabs { css, open_tab }
import ./helpers { brimful }
import ./page_helpers { choose_from_menu, stored_text, tab_with }
import ./patent { Claim, Document, Feature, Patent }

with test_tabs

// Deletes a claim or a document, where that would take claim 20 past its limit of outcomes.
fn expect_refusal(patent: Patent, box: Str) {
  tab = tab_with(patent)
  tab.press_in(css(box), "enter")
  tab.click("Delete")
  expect tab.is_visible("That would leave too many different alternatives to judge.")
  expect not tab.screen().contains("Deleted")
  expect stored_text(tab) == json.encode(patent) and tab.is_disabled("Undo")
}

test "a claim whose deletion is refused isn't said to be deleted" {
  // Claim 19's unfound feature makes all its chains alike, and deleting it would set them apart.
  var patent = brimful()
  patent.put_claim(19, Claim { parents: Set.of([12, 13]), features: [Feature { text: "a lid" }] })
  patent.put_claim(20, Claim { parents: Set.of([19]) })
  expect_refusal(patent, "#claim-19 .heading")
}

test "a document whose deletion is refused isn't said to be deleted" {
  // Without D13, claim 20 would have one more outcome, in which a feature is unfound.
  var patent = brimful()
  patent.put_document(13, Document { title: "Novak" })
  lid = Feature { text: "a lid", wires: Map.of_pairs([(13, "")]) }
  patent.put_claim(19, Claim { parents: Set.of([1]), features: [lid] })
  expect_refusal(changes.after(patent, :link(19, 20)), "#document-13")
}

test "each deletion says what else it changed" {
  tab = open_tab("/")
  for (box, notice) in [
    ("Claim 8: Stacking", "Deleted claim 8."),
    (
      "Claim 4: Sensor and pump",
      "Deleted claim 4. Its dependent claims now depend on what it did.",
    ),
    ("Claim 1: Plant pot", "Deleted claim 1. Its dependent claims no longer include its features."),
    ("D4: Moreau", "Deleted D4 and its wires."),
  ] {
    tab.press_in(box, "enter")
    tab.click("Delete")
    expect tab.is_visible(notice)
  }
}

test "real work is replaced only after a question, and Undo brings it back" {
  tab = open_tab("/")
  tab.click("D2 discloses 6.1")
  for (answer, claims_left) in [("Keep it", 9), ("Replace", 0)] {
    choose_from_menu(tab, "New application")
    tab.click(answer)
    expect tab.count(css(".claim")) == claims_left
  }

  expect tab.is_visible("No claims yet")
  tab.click("Undo")
  expect tab.texts(css("#claim-6 .finding")) == ["D2 alone"]
}

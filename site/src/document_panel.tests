import test_tabs { css, open_tab, wait }
import ./page_helpers { add_document }

with test_tabs

test "a document lists the claims that it covers, and only its wires are lit" {
  tab = open_tab("/")
  tab.click("D1: Okafor")
  expect tab.texts(css(".extent"))
    == ["By itself it covers claims 1–2, and some alternatives of claim 5."]
  expect tab.count(css(".lit .wire")) == 5 and tab.count(css(".lit .wire.ink-1")) == 5
  tab.click("D3: Tanaka")
  expect tab.texts(css(".extent")) == ["By itself it covers no claim."]
}

test "a new document needs a name, and is then ticked off against the features" {
  tab = open_tab("/")
  tab.click("Add document")
  tab.click("Save document")
  expect tab.texts(css(".problem")) == ["Give the document a name."]
  tab.type("Name", "Novak")
  tab.click("Save document")
  tab.click("6.1 a flap that keeps insects out of the tube")
  expect tab.texts(css("#claim-6 .finding")) == ["D2 + D5 combined"]
}

test "a passage that's being typed is kept with its own document when another is selected" {
  tab = open_tab("/")
  tab.click("D1: Okafor")
  tab.type("Passage for 1.1", "abstract")
  tab.click("D2: Lindqvist")
  expect tab.value("Passage for 1.1") == "para. 8"
  expect tab.attribute("D1 discloses 1.1", "data-tip") == "D1 discloses 1.1 at abstract"
}

test "a document that reuses a deleted one's number has none of its wires" {
  tab = open_tab("/")
  tab.click("D4: Moreau")
  tab.click("Delete")
  add_document(tab, "Novak")
  expect tab.is_visible("D4: Novak") and tab.texts(css("#claim-7 .finding")) == ["7.1 unfound"]
}

test "a renamed document keeps its wires" {
  tab = open_tab("/")
  tab.double_click("D4: Moreau")
  tab.type("Name", "Moreau et al.")
  tab.click("Save document")
  expect tab.is_visible("D4: Moreau et al.") and tab.count(css(".wire.ink-4")) == 3
}

test "a passage that's being typed is kept when Escape closes the panel" {
  tab = open_tab("/")
  tab.click("D1: Okafor")
  tab.type("Passage for 1.1", "abstract")
  tab.press("escape")
  expect tab.attribute("D1 discloses 1.1", "data-tip") == "D1 discloses 1.1 at abstract"
}

test "a passage is saved at a pause and not at each letter, and its field keeps the last space" {
  tab = open_tab("/")
  tab.click("D1: Okafor")
  for text in ["p", "p.", "p. "] { tab.type("Passage for 1.1", text) }
  wait(2s)
  expect tab.attribute("D1 discloses 1.1", "data-tip") == "D1 discloses 1.1 at p."
  expect tab.value("Passage for 1.1") == "p. "
  tab.click("Undo")
  expect tab.value("Passage for 1.1") == "fig. 1" and tab.is_disabled("Undo")
}

test "a passage that's being typed is kept when the window narrows and the panel moves" {
  tab = open_tab("/")
  tab.click("D1: Okafor")
  tab.type("Passage for 1.1", "abstract")
  tab.resize(390, 800)
  wait(2s)
  expect tab.value("Passage for 1.1") == "abstract"
}

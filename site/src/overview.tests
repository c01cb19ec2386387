import test_tabs { css, open_tab }
import ./helpers { cascade }
import ./page_helpers { store }

with test_tabs

test "the overview sorts the claims by coverage, and lists the unfound features" {
  tab = open_tab("/")
  expect tab.texts(css("aside h2")) == ["9 claims against 4 documents"]
  expect tab.texts(css(".standing")) == [
    "Covered by one document 1 2 3 8",
    "Only by a combination 4 7",
    "With a feature unfound 6 9",
    "Alternatives differ 5",
  ]
  expect tab.count(css(".bar .is-single")) == 4 and tab.count(css(".bar i")) == 9
  expect tab.texts(css(".missing b")) == ["6.1", "9.2"]
}

test "a claim with alternatives is covered by one document only once the same one covers each" {
  tab = open_tab("/")
  tab.click("D2 discloses 5.1")
  expect tab.texts(css("#claim-5 .finding")) == ["Via 2: D1 alone", "Via 3: D2 alone"]
  expect tab.texts(css(".standing.is-single button")) == ["1", "2", "3", "8"]
  expect tab.texts(css(".standing.is-separate")) == ["One document per alternative 5"]
  tab.click("D1 discloses 3.1")
  expect tab.texts(css(".standing.is-single button")) == ["1", "2", "3", "5", "8"]
  tab.click("Expand claim 5")
  expect tab.texts(css(".alternatives .finding")) == ["Via 2: D1 alone", "Via 3: D1 or D2 alone"]
}

test "the unfound features follow the wires, and stay in order once a claim is deleted" {
  tab = open_tab("/")
  tab.click("Claim 2: Level float")
  tab.click("Delete")
  tab.click("D3 discloses 4.2")
  expect tab.texts(css(".missing")) == [
    "4.2 a pump that runs when the soil is dry",
    "6.1 a flap that keeps insects out of the tube",
    "9.2 the pump empties the reservoir before a frost",
  ]
  for label in ["4.2", "6.1", "9.2"] { tab.click("D1 discloses {label}") }
  expect tab.count(css(".missing")) == 0 and tab.is_visible("There are none.")
}

test "beneath 'Alternatives differ' are its claims that have an alternative with one document" {
  tab = open_tab("/")
  expect tab.texts(css(".standing.is-mixed + .partly"))
    == ["Claim 5 has an alternative covered by one document."]
  tab.click("D1 discloses 2.1")
  expect tab.texts(css(".standing.is-mixed")) == ["Alternatives differ 5"]
  expect tab.count(css(".partly")) == 0

  // Claim 5's alternatives differ too, but no document has both its feature and claim 1's.
  store(tab, cascade(2, [[1], [], [1], [1], [2], [1]]))
  expect tab.texts(css(".standing.is-mixed")) == ["Alternatives differ 3 4 5 6"]
  expect tab.texts(css(".partly"))
    == ["Claims 3–4, 6 each have an alternative covered by one document."]
}

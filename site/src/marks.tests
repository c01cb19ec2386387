import test_tabs { css, open_tab }
import ./example { plant_pot }
import ./page_helpers { download_report, findings, marked_labels, store, store_text, tab_with }
import ./patent { Patent }

with test_tabs

// The example, with a mark on 4.2.
fn marked_pot() -> Patent {
  var patent = plant_pot, content = plant_pot.claims[4]
  content.features[1].is_new = true
  patent.put_claim(4, content)
  patent
}

test "a new feature is marked in the diagram, the panel, the chart and the report" {
  tab = tab_with(marked_pot())
  expect marked_labels(tab) == ["4.2"] and tab.texts(css(".feature .new")) == ["New"]
  expect tab.texts(css("#claim-4 .finding")) == ["D1 + D3 combined"]
  tab.click("Expand claim 7")
  expect tab.texts(css(".included p:has(.new)")) == ["New a pump that runs when the soil is dry"]
  tab.click("Feature chart")
  expect tab.texts(css("tr:has(.new) > :first-child")) == ["4.2"]
  expect download_report(tab).lines().filter(line => line.contains("New"))
    == ["4.2 [New] a pump that runs when the soil is dry: D3 (para. 25)"]
}

test "a mark stays with its feature when that's rewired, moved and reworded" {
  tab = tab_with(marked_pot())
  tab.click("D3 discloses 4.2")
  tab.click("D1 discloses 4.2")
  tab.click("Expand claim 4")
  tab.click("Edit")
  tab.type("Feature 2", "a hand pump")
  tab.click("Remove feature 1")
  tab.click("Add a feature")
  tab.type("Feature 2", "a handle")
  tab.click("Save claim")
  tab.reload()
  expect marked_labels(tab) == ["4.1"]
  expect tab.texts(css("#claim-4 .text")) == ["a hand pump", "a handle"]
}

test "a form that was left open doesn't bring back a mark that another tab removed" {
  tab = tab_with(marked_pot())
  tab.click("Expand claim 4")
  tab.click("Edit")
  store(tab, plant_pot)
  tab.click("Save claim")
  tab.click("Save claim")
  expect tab.count(css("dialog")) == 0 and marked_labels(tab).is_empty()
}

test "work that was saved before there were marks opens without any" {
  tab = open_tab("/")
  text = `{"title":"Old","claims":[[1,{"title":"Pot","parents":[],"features":[{"text":"a pot",`
    + `"wires":[[1,"fig. 1"]]}]}]],"documents":[[1,{"title":"Okafor","reference":""}]]}`
  store_text(tab, text)
  tab.reload()
  expect findings(tab) == ["D1 alone"] and marked_labels(tab).is_empty()
}

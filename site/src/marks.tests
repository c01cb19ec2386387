import json
import test_tabs { BrowserTab, css, open_tab }
import ./example { plant_pot }
import ./patent { Patent }

with test_tabs

// The example, with a mark on 4.2.
fn marked() -> Patent {
  var patent = plant_pot, content = plant_pot.claims[4]
  content.features[1].is_new = true
  patent.put_claim(4, content)
  patent
}

fn marked_tab() -> BrowserTab {
  tab = open_tab("/")
  tab.store(:local, "patent", json.encode(marked()))
  tab
}

fn marked_labels(tab: BrowserTab) -> List<Text> { tab.texts(css(".feature:has(.new) .label")) }

test "a new feature is marked in the diagram, the panel, the chart and the report" {
  tab = marked_tab()
  expect marked_labels(tab) == ["4.2"] and tab.texts(css(".feature .new")) == ["New"]
  expect tab.texts(css("#claim-4 .finding")) == ["D1 + D3 combined"]
  tab.click("Expand claim 7")
  expect tab.texts(css(".included p:has(.new)")) == ["New a pump that runs when the soil is dry"]
  tab.click("Feature chart")
  expect tab.texts(css("tr:has(.new) > :first-child")) == ["4.2"]
  tab.click("File")
  tab.click("Download a report")
  expect tab.downloads()[0].text().lines().filter(line => line.contains("New"))
    == ["4.2 [New] a pump that runs when the soil is dry: D3 (para. 25)"]
}

test "a mark stays with its feature when that's rewired, moved and reworded" {
  tab = marked_tab()
  tab.click("D3 discloses 4.2")
  tab.click("D1 discloses 4.2")
  tab.click("Expand claim 4")
  tab.click("Edit")
  tab.type("Feature 2", "a hand pump")
  tab.click("Remove feature 1")
  tab.click("Add a feature")
  tab.type("Feature 2", "a handle")
  tab.click("Save claim")
  tab.reload()
  expect marked_labels(tab) == ["4.1"]
  expect tab.texts(css("#claim-4 .text")) == ["a hand pump", "a handle"]
}

test "a form that was left open doesn't bring back a mark that another tab removed" {
  tab = marked_tab()
  tab.click("Expand claim 4")
  tab.click("Edit")
  tab.store(:local, "patent", json.encode(plant_pot))
  tab.click("Save claim")
  tab.click("Save claim")
  expect tab.count(css("dialog")) == 0 and marked_labels(tab).is_empty()
}

test "work that was saved before there were marks opens without any" {
  tab = open_tab("/")
  text = `{"title":"Old","claims":[[1,{"title":"Pot","parents":[],"features":[{"text":"a pot",`
    + `"wires":[[1,"fig. 1"]]}]}]],"documents":[[1,{"title":"Okafor","reference":""}]]}`
  tab.store(:local, "patent", text)
  tab.reload()
  expect tab.texts(css(".claim .finding")) == ["D1 alone"] and marked_labels(tab).is_empty()
}

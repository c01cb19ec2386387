import json
import test_tabs { BrowserTab, css, open_tab }
import ./example { plant_pot }

with test_tabs

// Another tab saves this while the tab is frozen, or in the back/forward cache.
fn miss_a_save(tab: BrowserTab) -> Text {
  newer = json.encode(changes.after(plant_pot, :retitle("A day's work")))
  tab.hide()
  tab.store(:local, "patent", newer, is_heard: false)
  tab.show()
  newer
}

test "a tab that missed another's save doesn't erase it" {
  tab = open_tab("/")
  _ = miss_a_save(tab)
  tab.click("D2 discloses 6.1")
  expect tab.value("Title of the application") == "A day's work"
  tab.click("D3 discloses 9.2")
  tab.reload()
  expect tab.value("Title of the application") == "A day's work"
  expect tab.texts(css("#claim-9 .finding")) == ["D1 + D3 combined"]
}

// The last step of each is taken after the missed save.
const ways_to_save: List<List<Text>> = [
  ["D2 discloses 6.1"],
  ["D2 discloses 6.1", "Undo"],
  ["D2 discloses 6.1", "Undo", "Redo"],
  ["Claim 4: Sensor and pump", "Delete"],
  ["Claim 4: Sensor and pump", "Edit", "Remove feature 1", "Save claim"],
  ["Add claim", "Save claim"],
  ["File", "New application"],
]

test "whatever would save over work that the tab hasn't shown is refused, and shows that work" {
  set_time_limit(120s)
  steps = ways_to_save[each(0..ways_to_save.size)]
  tab = open_tab("/")
  for step in steps[..steps.size - 1] { tab.click(step) }
  newer = miss_a_save(tab)
  tab.click(steps[steps.size - 1])
  expect tab.stored(:local, "patent") == newer
  expect tab.screen().contains("changed in another tab")
  expect tab.count(css(".wire")) == 16 and tab.is_disabled("Undo") and tab.is_disabled("Redo")
}

test "the document form stays open if its save is refused" {
  tab = open_tab("/")
  tab.click("Add document")
  tab.type("Name", "Novak")
  _ = miss_a_save(tab)
  tab.click("Save document")
  expect tab.has_text(css(".problem"), "changed in another tab")
  tab.click("Save document")
  expect tab.is_visible("D5: Novak") and tab.value("Title of the application") == "A day's work"
}

test "changes still add up, and can be undone, while the storage is full" {
  tab = open_tab("/")
  tab.click("D1 discloses 3.1")
  tab.set_storage_full(true)
  for label in ["6.1", "7.1", "9.1"] { tab.click("D2 discloses {label}") }
  tab.click("Undo")
  expect tab.count(css(".wire")) == 19
}

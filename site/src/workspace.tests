import json
import test_tabs { BrowserTab, css, open_tab }
import ./example { plant_pot }

with test_tabs

// Another tab saves this while the tab is frozen, or in the back/forward cache.
fn miss_a_save(tab: BrowserTab) -> Text {
  newer = json.encode(changes.after(plant_pot, :retitle("A day's work")))
  tab.hide()
  tab.store(:local, "patent", newer, is_heard: false)
  tab.show()
  newer
}

test "a tab that missed another's save doesn't erase it" {
  tab = open_tab("/")
  _ = miss_a_save(tab)
  tab.click("D2 discloses 6.1")
  expect tab.value("Title of the application") == "A day's work"
  tab.click("D3 discloses 9.2")
  tab.reload()
  expect tab.value("Title of the application") == "A day's work"
  expect tab.texts(css("#claim-9 .finding")) == ["D1 + D3 combined"]
}

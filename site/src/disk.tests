import json
import test_tabs { css, open_tab }
import ./helpers { tangle }
import ./page_helpers { choose_from_menu, drop_file, stored_text }

with test_tabs

test "a saved file opens in another browser" {
  tab = open_tab("/")
  tab.click("D2 discloses 6.1")
  choose_from_menu(tab, "Save to a file")
  file = tab.downloads()[0]
  expect file.name == "Self-watering plant pot.json"

  other = open_tab("/", browser: "colleague")
  choose_from_menu(other, "Open a file…")
  drop_file(other, file.name, file.body)
  expect other.texts(css("#claim-6 .finding")) == ["D2 alone"]
  expect stored_text(other) == stored_text(tab)
}

test "any other file is refused, and changes nothing" {
  tab = open_tab("/")
  choose_from_menu(tab, "Open a file…")
  files: List<(Text, Text)> = [
    ("other.json", `{"title":"A novel"}`),
    ("tangle.json", json.encode(tangle())),
  ]
  for (name, text) in files {
    drop_file(tab, name, text)
    expect tab.is_visible("{name} isn't an application that this page can read.")
  }

  expect tab.count(css(".claim")) == 9
}

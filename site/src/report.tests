import test_tabs { css, open_tab }
import ./helpers { one_claim }
import ./page_helpers { choose_from_menu, download_report, tab_with }

with test_tabs

test "the report has each alternative's verdict and each feature's passages" {
  tab = open_tab("/")
  lines = download_report(tab).lines().map(line => "{line}")
  for line in [
    "D3 Tanaka (Irrigation timer, 2011)",
    "Claim 1: Covered by one document. D1 and D2 each disclose every feature.",
    "Claim 5 (1 › 2 › 5): Covered by one document. D1 discloses every feature.",
    "Claim 5 (1 › 3 › 5): Covered only by a combination, such as D1 + D2.",
    "4.1 a soil moisture sensor: D3 (para. 21), D4 (page 5)",
    "9.2 the pump empties the reservoir before a frost: UNFOUND",
  ] {
    expect lines.has(line)
  }
}

test "the panel, the chart and the report name no document that a combination doesn't need" {
  tab = tab_with(one_claim(6, [[1, 2], [1, 3], [1, 4], [2], [3], [4], [5], [6]]))
  sentence = "Covered only by a combination, such as D2 + D3 + D4 + D5 + D6."
  tab.click("Expand claim 1")
  expect tab.texts(css(".verdict")) == [sentence]
  tab.click("Coverage chart")
  expect tab.texts(css("tbody .finding")) == ["D2 + D3 + D4 + D5 + D6 combined"]
  expect download_report(tab).contains("Claim 1: {sentence}\n")
}

test "a new application's report is untitled, and says that each section has nothing" {
  tab = open_tab("/")
  choose_from_menu(tab, "New application")
  expect download_report(tab)
    == "Untitled application\n\nDOCUMENTS\nNone.\n\nCLAIMS\nNone.\n\nFEATURES\nNone.\n"
  expect tab.downloads()[0].name == "Untitled application.txt"
}

// Follows the worked example in README.md. If either changes, change the other.
import test_tabs { css, open_tab }
import ./page_helpers { add_document, findings, paste_claims }

test "the worked example gives each of the three kinds of verdict" with test_tabs {
  set_time_limit(120s)
  tab = open_tab("/")
  tab.resize(1440, 900)
  paste_claims(tab, """
    1. A stool comprising: a seat; and a leg.
    2. The stool of claim 1, wherein the leg folds.
    3. The stool of claim 2, further comprising a strap.
    """)
  tab.click("Start a new application")
  add_document(tab, "Abbott")
  add_document(tab, "Baker")
  for label in ["1.1", "1.2", "1.3"] { tab.click("D1 discloses {label}") }
  tab.click("D2 discloses 2.1")
  tab.click("Show all")
  expect findings(tab) == ["D1 alone", "D1 + D2 combined", "3.1 unfound"]

  tab.click(css("#claim-3 .heading"))
  expect tab.texts(css(".included small")) == ["1.1", "1.2", "1.3", "2.1", "3.1"]
  expect tab.texts(css(".shortfall small")) == ["2.1, 3.1", "1.1, 1.2, 1.3, 3.1"]
}

// A form that's open in one tab, while another tab changes what it's about.
import test_tabs { BrowserTab, css, open_tab }

with test_tabs

// The new document gets the number that the deleted one had.
fn replace_moreau_with_novak(tab: BrowserTab) {
  tab.click("D4: Moreau")
  tab.click("Delete")
  tab.click("Add document")
  tab.type("Name", "Novak")
  tab.click("Save document")
}

test "a claim's form doesn't hand a deleted document's wires to the next with its number" {
  tab = open_tab("/")
  tab.double_click("Claim 7: Solar rim")
  replace_moreau_with_novak(open_tab("/"))
  tab.click("Save claim")
  tab.click("Save claim")
  expect tab.is_visible("D4: Novak") and tab.texts(css("#claim-7 .finding")) == ["7.1 unfound"]
}

test "a document's form warns before it overwrites another that has taken its number" {
  tab = open_tab("/")
  tab.double_click("D4: Moreau")
  other = open_tab("/")
  replace_moreau_with_novak(other)
  tab.click("Save document")
  expect other.is_visible("D4: Novak")
  expect tab.texts(css(".problem"))
    == ["D4 was changed in another tab, and is now Novak. Save again to rename it."]
  tab.click("Save document")
  expect other.is_visible("D4: Moreau")
}

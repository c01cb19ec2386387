import test_tabs { css, open_tab }
import ./page_helpers { add_document, findings, left_out, listing_field, paste_claims }

with test_tabs

const stool = "1. A stool, comprising: a seat.\n2. The stool of claim 1, wherein it folds.\n"
  + "3. The stool of claims 1 and 2, further comprising a strap."

test "pasted claims are previewed, and then drawn as a new application" {
  set_time_limit(120s)
  tab = open_tab("/")
  paste_claims(tab, stool)
  expect tab.texts(css(".reading strong"))
    == ["Claim 1 is independent", "Claim 2 depends on claim 1", "Claim 3 depends on claim 1 or 2"]
  expect tab.texts(css(".reading:last-child .badge")) == ["Check its parents"]
  expect tab.is_visible("The parents of claim 3 may have been misread.")
  tab.click("Start a new application")
  expect tab.texts(css(".feature .text")) == ["A stool", "a seat", "it folds", "a strap"]
  expect tab.count(css(".document")) == 0 and tab.count(css(".dependency")) == 3
  tab.click("Add an earlier document")
  expect tab.is_visible("New document")
}

test "pasted claims can be added to those that are open, if their numbers are free" {
  set_time_limit(120s)
  tab = open_tab("/")
  paste_claims(tab, stool)
  tab.click("Add them to the open application")
  tab.click("Add these claims")
  expect tab.texts(css(".problem")) == ["There is already a claim 1."]
  tab.type(listing_field, "10. The pot of claim 9, further comprising a heater.")
  tab.click("Add these claims")
  expect tab.texts(css("#claim-10 .finding")) == ["9.2, 10.1 unfound"]
}

test "an added claim can depend on any of those that are open, and each chain is counted" {
  set_time_limit(120s)
  tab = open_tab("/")
  paste_claims(tab, "10. The pot of any preceding claim, further comprising a heater.")
  tab.click("Add them to the open application")
  expect tab.texts(css(".reading strong")) == ["Claim 10 depends on any of claims 1–9"]
  tab.click("Add these claims")
  expect tab.texts(css("#claim-10 .finding")) == ["Feature unfound: 10 alternatives"]
  tab.press_in("D1 discloses 10.1", "enter")
  expect tab.texts(css("#claim-10 .finding")) == [
    "One document: 3 alternatives",
    "Combination only: 5 alternatives",
    "Feature unfound: 2 alternatives",
  ]
}

test "a box names up to three unfound features, and counts any more" {
  set_time_limit(120s)
  tab = open_tab("/")
  paste_claims(tab, "1. A stool comprising: a seat; a leg; and a strap.")
  tab.click("Start a new application")
  expect findings(tab) == ["4 features unfound"]
  add_document(tab, "Novak")
  tab.click("D1 discloses 1.1")
  expect findings(tab) == ["1.2, 1.3, 1.4 unfound"]
}

test "text with no claims in it replaces nothing" {
  set_time_limit(120s)
  tab = open_tab("/")
  paste_claims(tab, "Dear Sir")
  tab.click("Start a new application")
  expect tab.has_text(css(".problem"), "Start each claim") and tab.count(css(".claim")) == 9
}

test "a paste that's refused for a claim's parent says which claim that is" {
  set_time_limit(120s)
  tab = open_tab("/")
  paste_claims(tab, "")
  first = "1. A stool comprising: a seat; and a leg.\n"
  rest = "The stool of claim 2, wherein the leg is red."
  for (text, problem) in [
    ("{first}2. (Canceled)\n3. {rest}", "Claim 3 depends on claim 2, but there is no claim 2."),
    ("{first}2. {rest}", "Claim 2 can't depend on itself."),
  ] {
    tab.type(listing_field, text)
    tab.click("Start a new application")
    expect tab.texts(css(".problem")) == [problem] and tab.count(css(".claim")) == 9
  }
}

const pot = "1. A pot comprising: a base."

test "a line after a cancellation is quoted as left out, and the next claim is kept" {
  set_time_limit(120s)
  tab = open_tab("/")
  paste_claims(tab, "{pot}\n2-4. (Canceled)\nPage 2 of 3\n5. (New) A tub comprising: a lid.")
  expect tab.texts(css(".reading strong")) == ["Claim 1 is independent", "Claim 5 is independent"]
  expect tab.texts(css(".reading li")) == ["A pot", "a base", "A tub", "a lid"]
  expect left_out(tab) == ["Page 2 of 3"] and tab.is_visible("1 line is left out:")
  stopless = "3 (New) The pot of claim 1, further comprising a lid."
  tab.type(listing_field, "{pot}\n2. (Canceled)\n{stopless}")
  expect tab.texts(css(".reading li")) == ["A pot", "a base"] and left_out(tab) == [stopless]
  tab.click("Start a new application")
  expect tab.count(css(".claim")) == 1
}

test "a paste that's refused still quotes the line that would have been the missing parent" {
  set_time_limit(120s)
  tab = open_tab("/")
  stopless = "3 (New) The pot of claim 1, further comprising a lid."
  fourth = "4. (New) The pot of claim 3, wherein the lid is red."
  paste_claims(tab, "{pot}\n2. (Canceled)\n{stopless}\n{fourth}")
  tab.click("Start a new application")
  expect tab.texts(css(".problem")) == ["Claim 4 depends on claim 3, but there is no claim 3."]
  expect left_out(tab) == [stopless] and tab.count(css(".claim")) == 9
}

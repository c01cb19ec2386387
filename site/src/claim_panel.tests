import test_tabs { css, open_tab }

with test_tabs

test "claim 9 is spelled out with everything from claims 4 and 1" {
  tab = open_tab("/")
  tab.click("Claim 9: Frost guard")
  expect tab.texts(css(".chain h4")) == ["From claim 1", "From claim 4", "Claim 9's own"]
  expect tab.texts(css(".included small")) == ["1.1", "1.2", "1.3", "4.1", "4.2", "9.1", "9.2"]
  expect tab.texts(css(".wired")) == ["D1 D2 D4", "D1 D2", "D1 D2", "D3 D4", "D3", "D3", "unfound"]
  expect tab.texts(css(".verdict")) == ["Not covered. No document is wired to 9.2."]
  expect tab.is_visible("Expanded: 7 features")
}

test "each alternative has its own features, verdict and shortfalls" {
  tab = open_tab("/")
  tab.click("Claim 5: Overflow")
  expect tab.texts(css(".verdict")) == ["Covered by one document. D1 discloses every feature."]
  expect tab.texts(css(".shortfall small"))[..2] == ["nothing", "2.1, 5.1"]
  tab.click("Read claim 5 on claim 3")
  expect tab.texts(css(".included small")) == ["1.1", "1.2", "1.3", "3.1", "5.1"]
  expect tab.texts(css(".verdict")) == ["Covered only by a combination, such as D1 + D2."]
  expect tab.texts(css(".shortfall small"))[..2] == ["3.1", "5.1"]
  expect tab.count(css(".reach.ink-1 .filled")) == 4 and tab.count(css(".reach.ink-4 .filled")) == 1
}

test "the diagram picks out just the selected chain" {
  tab = open_tab("/")
  tab.click("Via 3: D1 + D2 combined")
  expect tab.texts(css(".claim:not(.faded) .heading b")) == ["1", "3", "5"]
  expect tab.count(css(".lit .dependency")) == 2 and tab.count(css(".lit .wire")) == 9
  tab.press("escape")
  expect tab.count(css(".claim.faded")) == 0 and tab.count(css(".verdict")) == 0
}

test "the expanded claim follows a wire as it's made" {
  tab = open_tab("/")
  tab.click("Claim 9: Frost guard")
  tab.click("D3 discloses 9.2")
  expect tab.texts(css(".verdict")) == ["Covered only by a combination, such as D1 + D3."]
}

import test_tabs { css, open_tab }

with test_tabs

test "each box says what covers its claim, with a line for each alternative" {
  tab = open_tab("/")
  expect tab.texts(css(".claim .finding")) == [
    "D1 or D2 alone", "D1 alone", "D2 alone", "D1 + D3 combined", "Via 2: D1 alone",
    "Via 3: D1 + D2 combined", "6.1 unfound", "D1 + D3 + D4 combined", "D2 alone", "9.2 unfound",
  ]
  expect tab.texts(css(".feature.is-unfound .label")) == ["6.1", "9.2"]
  expect tab.count(css(".dependency")) == 9 and tab.count(css(".wire")) == 16
}

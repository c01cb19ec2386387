// Reads back the coverage chart and the feature chart.
import test_tabs { css, open_tab }
import ./example { plant_pot }
import ./helpers { cascade }
import ./page_helpers { tab_with }
import ./patent { Claim, Feature }

with test_tabs

test "the coverage chart scores each document against each alternative" {
  tab = open_tab("/")
  tab.click("Coverage chart")
  expect tab.texts(css("tbody tr")) == [
    "1 Plant pot 1 D1 or D2 alone 3 of 3 3 of 3 0 of 3 1 of 3",
    "2 Level float 1 › 2 D1 alone 4 of 4 3 of 4 0 of 4 1 of 4",
    "3 Filling tube 1 › 3 D2 alone 3 of 4 4 of 4 0 of 4 1 of 4",
    "4 Sensor and pump 1 › 4 D1 + D3 combined 3 of 5 3 of 5 2 of 5 2 of 5",
    "5 Overflow 1 › 2 › 5 D1 alone 5 of 5 3 of 5 0 of 5 1 of 5",
    "5 Overflow 1 › 3 › 5 D1 + D2 combined 4 of 5 4 of 5 0 of 5 1 of 5",
    "6 Insect flap 1 › 3 › 6 6.1 unfound 3 of 5 4 of 5 0 of 5 1 of 5",
    "7 Solar rim 1 › 4 › 7 D1 + D3 + D4 combined 3 of 6 3 of 6 2 of 6 3 of 6",
    "8 Stacking 1 › 8 D2 alone 3 of 4 4 of 4 0 of 4 1 of 4",
    "9 Frost guard 1 › 4 › 9 9.2 unfound 3 of 7 3 of 7 3 of 7 2 of 7",
  ]
  expect tab.texts(css(".whole")) == ["3 of 3", "3 of 3", "4 of 4", "4 of 4", "5 of 5", "4 of 4"]
  tab.click("D1 + D2 combined")
  expect tab.texts(css(".chain h4")) == ["From claim 1", "From claim 3", "Claim 5's own"]
}

test "alike alternatives share a row when there are many, and any one can still be expanded" {
  tab = tab_with(cascade(2, [[1], [1], [2], [], [1], [1]]))
  expect tab.texts(css("#claim-6 .finding")) == [
    "One document: 4 alternatives",
    "Combination only: 4 alternatives",
    "Feature unfound: 8 alternatives",
  ]
  tab.click("Coverage chart")
  expect tab.texts(css(".alike")) == ["one of 4 alike", "one of 4 alike", "one of 8 alike"]
  tab.click("Expand claim 4")
  expect tab.texts(css(".alternatives .finding")) == [
    "Via 1: 4.1 unfound",
    "Via 2: 4.1 unfound",
    "Via 1 › 3: 4.1 unfound",
    "Via 1 › 2 › 3: 4.1 unfound",
  ]
  tab.click("Close")
  tab.click("Expand claim 6")
  expect tab.is_visible("16 alternatives, judged separately")
  tab.click("Read claim 6 on claim 5")
  tab.click("Read claim 5 on claim 3")
  expect tab.texts(css(".included small")) == ["1.1", "3.1", "5.1", "6.1"]
}

test "the feature chart has each passage and heir, and its cells make wires" {
  tab = open_tab("/")
  tab.click("Feature chart")
  expect tab.texts(css("tbody tr"))[0]
    == "1.1 a container for soil 2–9 Found ✓ fig. 1 ✓ para. 8 – ✓ fig. 2"
  expect tab.texts(css(".heirs"))[3..6] == ["5", "5–6", "7, 9"]
  expect tab.texts(css("tr:has(.is-unfound) b:not(.pill)")) == ["6.1", "9.2"]
  tab.click("D3 discloses 9.2")
  expect tab.texts(css("tr:has(.is-unfound) b:not(.pill)")) == ["6.1"]
}

test "each chart can be filtered down to what's unfound" {
  tab = open_tab("/")
  for (chart, filter, choice, first_cells) in [
    ("Coverage chart", "Verdict", "Feature unfound", "6 9"),
    ("Feature chart", "Status", "Unfound", "6.1 9.2"),
  ] {
    tab.click(chart)
    tab.click("Filter by {filter}")
    tab.click(css(".chart label", showing: choice))
    tab.press("escape")
    expect tab.texts(css("tbody tr > :first-child")).join(" ") == first_cells
  }
}

test "the feature chart gives its room to a long feature, and not to the heirs" {
  set_time_limit(120s)
  text = "a capacitive soil moisture sensor that is buried at least thirty millimetres below the "
    + "surface of the soil and is wired to a controller in the base of the container, by the pump"
  var patent = plant_pot
  patent.put_claim(1, Claim { features: [Feature { text }] })
  tab = tab_with(patent)
  tab.resize(1366, 800)
  tab.click("Feature chart")
  (long, short) = (tab.bounding_boxes(css(".wording"))[0], tab.bounding_boxes(css(".wording"))[1])
  expect long.height < 5.5 * short.height
  expect tab.bounding_boxes(css("td:has(.heirs)"))[0].width < long.width / 3.0
  tab.resize(390, 800)
  expect not tab.overflows_horizontally(css(".chart"))
}

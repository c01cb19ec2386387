import json
import test_tabs { BrowserTab, css, open_tab }
import ./helpers { cascade, stool, stool_listing, up_to }
import ./patent { Claim }

with test_tabs

const field = "Numbered claims, in English"
const accept = "Take in these claims"

const first_amendment: List<Text> = [
  "1. (Currently Amended) A stool comprising: a seat; a leg; and a strap.",
  "2. (Original) The stool of claim 1, wherein the leg folds.",
  "3. (Canceled)",
  "4. (Currently Amended) The stool of claim 1, wherein the seat is [[30]] 45 cm wide.",
  "5. (Original) A bench comprising: a seat; and a strap.",
]

fn stool_tab() -> BrowserTab {
  tab = open_tab("/")
  tab.store(:local, "patent", json.encode(stool()))
  tab
}

fn paste(tab: BrowserTab, listing: [Text]) {
  tab.click("File")
  tab.click("Paste amended claims…")
  tab.type(field, listing.join("\n"))
}

fn saved(tab: BrowserTab) -> Patent {
  json.decode<Patent>(tab.stored(:local, "patent") else panic("nothing is saved"))
}

// The wires that the diagram shows at a feature, each with its passage.
fn wires(tab: BrowserTab, label: Str) -> List<Text> {
  up_to(3).filter_map(document => {
    socket = "D{document} discloses {label}"
    if tab.attribute(socket, "aria-pressed") != "true" { return none }
    some((try tab.attribute(socket, "data-tip")).replace(" discloses {label}", ""))
  })
}

fn findings(tab: BrowserTab) -> List<Text> { tab.texts(css(".claim .finding")) }

fn marked(tab: BrowserTab) -> List<Text> { tab.texts(css(".feature:has(.new) .label")) }

fn lost(tab: BrowserTab) -> List<Text> { tab.texts(css(".losses li")) }

test "an amendment is previewed, keeps the search, and is one step for Undo" {
  tab = stool_tab()
  paste(tab, first_amendment)
  expect tab.texts(css(".shift")) == [
    "Closest to old claim 1: Covered by one document → once accepted: Only by a combination",
    "Closest to old claim 2: Only by a combination → once accepted: Only by a combination",
    "Closest to old claim 4: Covered by one document → once accepted: With a feature unfound",
    "Closest to old claim 5: Covered by one document → once accepted: Covered by one document",
  ]
  expect lost(tab) == ["Old 4.1 the seat is 30 cm wide D1"]
  tab.click(accept)
  expect wires(tab, "1.4") == ["D2 at para. 9"]
  expect findings(tab) == ["D1 + D2 combined", "D1 + D2 combined", "4.1 unfound", "D3 alone"]
  expect tab.texts(css(".claim .heading b")) == ["1", "2", "4", "5"]
  expect tab.texts(css("#claim-4 .text")) == ["the seat is 45 cm wide"] and marked(tab) == ["4.1"]
  expect tab.value("Title of the application") == "Seating" and tab.count(css(".document")) == 3
  tab.click("Undo")
  expect saved(tab) == stool() and marked(tab).is_empty() and tab.is_disabled("Undo")
}

test "renumbered claims take their wires and names with them" {
  tab = stool_tab()
  paste(tab, [
    "1. A bench comprising: a seat; and a strap.",
    "2. A stool comprising: a seat; and a leg.",
    "3. The stool of claim 2, wherein the leg folds.",
  ])

  expect tab.texts(css(".shift")).map(it => "{it.cut(':').0}")
    == ["Closest to old claim 5", "Closest to old claim 1", "Closest to old claim 2"]
  expect lost(tab) == ["Old 3.1 a strap D2", "Old 4.1 the seat is 30 cm wide D1"]
  tab.click(accept)
  expect findings(tab) == ["D3 alone", "D1 alone", "D1 + D2 combined"]
  expect wires(tab, "2.2") == ["D1 at fig. 1"]
  expect tab.is_visible("Claim 3: Folding") and marked(tab).is_empty()
}

test "a claim that only has a new parent keeps its wires" {
  tab = stool_tab()
  var listing = stool_listing
  listing[2] = "3. The stool of claim [[2]] 1, further comprising a strap."
  paste(tab, listing)
  expect tab.is_visible("Claim 3 depends on claim 1") and tab.is_visible("No wires will be lost.")
  tab.click(accept)
  expect saved(tab).claims[3].parents.keys() == [1] and wires(tab, "3.1") == ["D2 at para. 9"]
}

test "a refusal or Cancel changes nothing" {
  tab = stool_tab()
  paste(tab, [])
  for (text, problem) in [
    ("{stool_listing[1]}", "Claim 2 depends on claim 1, but there is no claim 1."),
    ("1. A stool.\n1. A bench.", "There is already a claim 1."),
    ("", "Start each claim on a new line, with its number and a full stop."),
  ] {
    tab.type(field, text)
    tab.click(accept)
    expect tab.texts(css(".problem")) == [problem] and lost(tab).is_empty()
  }

  tab.type(field, first_amendment.join("\n"))
  tab.click("Cancel")
  expect saved(tab) == stool() and tab.is_disabled("Undo")
}

test "an amendment is refused if its links and the old wires are too tangled to judge" {
  set_time_limit(120s)
  var patent = cascade(12, List.filled_by(14, index => up_to(12).filter(it => it != index)))
  for number in up_to(14) {
    patent.put_claim(number, Claim { ..patent.claims[number], parents: Set() })
  }

  tab = open_tab("/")
  tab.store(:local, "patent", json.encode(patent))
  paste(
    tab,
    ["1. a part."]
      + up_to(14)[1..].map(it => "{it}. The part of any preceding claim, wherein a part."),
  )
  tab.click(accept)
  expect tab.texts(css(".problem")) == [workspace.too_tangled] and saved(tab) == patent
}

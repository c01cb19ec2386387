import test_tabs { BoundingBox, BrowserTab, css, open_tab, role }
import ./helpers { pasted, stool, stool_listing, tangle, up_to }
import ./page_helpers {
  findings, left_out, listing_field, marked_labels, paste_amendment, store, stored, tab_with,
}
import ./patent { Claim }

with test_tabs

const accept = "Take in these claims"

const first_amendment: List<Text> = [
  "1. (Currently Amended) A stool comprising: a seat; a leg; and a strap.",
  "2. (Original) The stool of claim 1, wherein the leg folds.",
  "3. (Canceled)",
  "4. (Currently Amended) The stool of claim 1, wherein the seat is [[30]] 45 cm wide.",
  "5. (Original) A bench comprising: a seat; and a strap.",
]

// The wires that the diagram shows at a feature, each with its passage.
fn wires(tab: BrowserTab, label: Str) -> List<Text> {
  up_to(3).filter_map(document => {
    socket = "D{document} discloses {label}"
    if tab.attribute(socket, "aria-pressed") != "true" { return none }
    some((try tab.attribute(socket, "data-tip")).replace(" discloses {label}", ""))
  })
}

fn lost(tab: BrowserTab) -> List<Text> { tab.texts(css(".losses li")) }

fn sources(tab: BrowserTab, number: Int) -> List<Text> {
  tab.texts(css("#amended-{number} .source"))
}

fn choose_source(tab: BrowserTab, label: Str, source: Str) {
  tab.click("Source of {label}")
  tab.click(role(:option, source))
}

fn keep_box(number: Int) -> Text { css("#amended-{number} [type=checkbox]") }

test "an amendment is previewed, keeps the search, and is one step for Undo" {
  set_time_limit(120s)
  tab = tab_with(stool())
  paste_amendment(tab, first_amendment)
  expect tab.texts(css(".shift")) == [
    "Closest to old claim 1: Covered by one document → once accepted: Only by a combination",
    "Closest to old claim 2: Only by a combination → once accepted: Only by a combination",
    "Closest to old claim 4: Covered by one document → once accepted: With a feature unfound",
    "Closest to old claim 5: Covered by one document → once accepted: Covered by one document",
  ]
  expect lost(tab) == ["Old 4.1 the seat is 30 cm wide D1"]
  tab.click(accept)
  expect wires(tab, "1.4") == ["D2 at para. 9"]
  expect findings(tab) == ["D1 + D2 combined", "D1 + D2 combined", "4.1 unfound", "D3 alone"]
  expect tab.texts(css(".claim .heading b")) == ["1", "2", "4", "5"]
  expect tab.texts(css("#claim-4 .text")) == ["the seat is 45 cm wide"]
    and marked_labels(tab) == ["4.1"]
  expect tab.value("Title of the application") == "Seating" and tab.count(css(".document")) == 3
  tab.click("Undo")
  expect stored(tab) == stool() and marked_labels(tab).is_empty() and tab.is_disabled("Undo")
}

test "renumbered claims take their wires and names with them" {
  set_time_limit(120s)
  tab = tab_with(stool())
  paste_amendment(tab, [
    "1. A bench comprising: a seat; and a strap.",
    "2. A stool comprising: a seat; and a leg.",
    "3. The stool of claim 2, wherein the leg folds.",
  ])

  expect tab.texts(css(".shift")).map(it => "{it.cut(':').0}")
    == ["Closest to old claim 5", "Closest to old claim 1", "Closest to old claim 2"]
  expect lost(tab) == ["Old 3.1 a strap D2", "Old 4.1 the seat is 30 cm wide D1"]
  tab.click(accept)
  expect findings(tab) == ["D3 alone", "D1 alone", "D1 + D2 combined"]
  expect wires(tab, "2.2") == ["D1 at fig. 1"]
  expect tab.is_visible("Claim 3: Folding") and marked_labels(tab).is_empty()
}

test "a claim that only has a new parent keeps its wires" {
  set_time_limit(120s)
  tab = tab_with(stool())
  var listing = stool_listing
  listing[2] = "3. The stool of claim [[2]] 1, further comprising a strap."
  paste_amendment(tab, listing)
  expect tab.is_visible("Claim 3 depends on claim 1") and tab.is_visible("No wires will be lost.")
  tab.click(accept)
  expect stored(tab).claims[3].parents.keys() == [1] and wires(tab, "3.1") == ["D2 at para. 9"]
}

test "a refusal or Cancel changes nothing" {
  set_time_limit(120s)
  tab = tab_with(stool())
  paste_amendment(tab, [])
  for (text, problem) in [
    ("{stool_listing[1]}", "Claim 2 depends on claim 1, but there is no claim 1."),
    ("1. A stool.\n1. A bench.", "There is already a claim 1."),
    ("", "Start each claim on a new line, with its number and a full stop."),
  ] {
    tab.type(listing_field, text)
    tab.click(accept)
    expect tab.texts(css(".problem")) == [problem] and lost(tab).is_empty()
  }

  tab.type(listing_field, first_amendment.join("\n"))
  tab.click("Cancel")
  expect stored(tab) == stool() and tab.is_disabled("Undo")
}

test "an amendment is refused if its links and the old wires are too tangled to judge" {
  set_time_limit(120s)
  var patent = tangle()
  for number in up_to(14) {
    patent.put_claim(number, Claim { ..patent.claims[number], parents: Set() })
  }

  tab = tab_with(patent)
  paste_amendment(
    tab,
    ["1. a part."]
      + up_to(14)[1..].map(it => "{it}. The part of any preceding claim, wherein a part."),
  )
  tab.click(accept)
  expect tab.texts(css(".problem")) == [workspace.too_tangled] and stored(tab) == patent
}

test "a new feature that's given a source is still new, until the next amendment" {
  set_time_limit(120s)
  tab = tab_with(stool())
  paste_amendment(tab, first_amendment)
  expect sources(tab, 4) == ["No source"]
  choose_source(tab, "4.1", "Old 4.1 the seat is 30 cm wide D1")
  expect lost(tab).is_empty() and tab.is_visible("No wires will be lost.")
  expect tab.texts(css("#amended-4 .shift b"))
    == ["Covered by one document", "Only by a combination"]
  tab.click(accept)
  tab.reload()
  expect wires(tab, "4.1") == ["D1 at col. 3"] and marked_labels(tab) == ["4.1"]
  expect tab.texts(css("#claim-4 .finding")) == ["D1 + D2 combined"]

  var expected = stored(tab)
  var content = copy expected.claims[4]
  content.features[0].is_new = false
  expected.put_claim(4, content)
  paste_amendment(tab, first_amendment)
  tab.click(accept)
  expect stored(tab) == expected and marked_labels(tab).is_empty()
}

test "matches that differ are left for me to choose between, and I needn't" {
  set_time_limit(120s)
  tab = tab_with(stool())
  listing = stool_listing + ["6. (New) A chair comprising: a seat; and a back."]
  paste_amendment(tab, listing)
  expect tab.texts(css("#amended-6 .shift"))
    == ["No closest claim → once accepted: With a feature unfound"]
  expect tab.count(keep_box(6)) == 0 and tab.count(keep_box(5)) == 1
  expect sources(tab, 6) == ["No source", "Choose a source", "No source"]
  tab.click(accept)
  expect stored(tab).claims.filter((number, _) => number < 6) == stool().claims
  expect tab.texts(css(".missing b")) == ["6.1", "6.2", "6.3"]
    and marked_labels(tab) == ["6.1", "6.3"]

  tab.click("Undo")
  paste_amendment(tab, listing)
  choose_source(tab, "6.2", "Old 5.2 a seat D3")
  tab.click(accept)
  expect wires(tab, "6.2") == ["D3"]
  tab.click("D3 discloses 6.2")
  expect wires(tab, "6.2").is_empty() and wires(tab, "5.2") == ["D3"]
}

test "a claim that I've reworded can keep my features" {
  set_time_limit(120s)
  tab = tab_with(stool())
  tab.click("Expand claim 2")
  tab.click("Edit")
  tab.type("Feature 1", "a folding leg")
  tab.click("Keep its wires")
  tab.click("Save claim")
  paste_amendment(tab, stool_listing)
  expect not tab.is_checked(keep_box(2)) and lost(tab) == ["Old 2.1 a folding leg D2"]
  tab.click(accept)
  expect tab.texts(css(".missing")) == ["2.1 the leg folds"] and marked_labels(tab) == ["2.1"]

  tab.click("Undo")
  paste_amendment(tab, stool_listing)
  tab.click(keep_box(2))
  expect sources(tab, 2) == ["Old 2.1 a folding leg D2"] and lost(tab).is_empty()
  expect tab.is_visible("In place of the pasted: the leg folds")
  tab.click(accept)
  expect tab.texts(css("#claim-2 .text")) == ["a folding leg"] and marked_labels(tab).is_empty()
  expect wires(tab, "2.1") == ["D2 at para. 7"] and tab.is_visible("Claim 2: Folding")
}

test "a tick sets a claim's choices aside, and editing the text clears them all" {
  set_time_limit(120s)
  tab = tab_with(stool())
  paste_amendment(tab, first_amendment)
  choose_source(tab, "1.2", "No source")
  expect lost(tab) == ["Old 1.2 a seat D1", "Old 4.1 the seat is 30 cm wide D1"]
  tab.click(keep_box(1))
  expect sources(tab, 1) == ["Old 1.1 A stool D1", "Old 1.2 a seat D1", "Old 1.3 a leg D1"]
  tab.click(keep_box(1))
  expect sources(tab, 1)[1] == "No source"
  tab.click(keep_box(4))
  tab.type(listing_field, first_amendment.join("\n") + " ")
  tab.type(listing_field, first_amendment.join("\n"))
  expect sources(tab, 1)[1] == "Old 1.2 a seat D1" and not tab.is_checked(keep_box(4))
}

test "a source can be found by its number or words, and no key there closes the form" {
  set_time_limit(120s)
  tab = tab_with(stool())
  paste_amendment(tab, first_amendment)
  tab.click("Source of 1.4")
  expect tab.texts(role(:option))[..4]
    == ["No source", "Old 3.1 a strap D2", "Old 5.3 a strap D3", "Old 1.1 A stool D1"]
  expect tab.count(role(:option)) == 10
  tab.press("enter")
  tab.type("Find an old feature", "a lid")
  tab.press("enter")
  tab.press("escape")
  expect tab.is_focused("Source of 1.4") and tab.count(css("dialog")) == 1
  for (query, source) in [("5.3", "Old 5.3 a strap D3"), ("LEG F", "Old 2.1 the leg folds D2")] {
    tab.click("Source of 1.4")
    tab.type("Find an old feature", query)
    tab.press("enter")
    expect sources(tab, 1)[3] == source
  }

  expect stored(tab) == stool()
}

// Whether a box is between the left and right edges of another.
fn is_within(inner: BoundingBox, outer: BoundingBox) -> Bool {
  outer.x <= inner.x and inner.x + inner.width <= outer.x + outer.width
}

test "a long feature wraps in the list of sources, which stays within the form" {
  set_time_limit(120s)
  var patent = stool(), content = copy patent.claims[1]
  content.features[1].text = "a seat of oak, ".repeat(16) + "and a lock"
  content.features[2].text = "GATTACA".repeat(35) + " gene"
  expect content.features[1..].all(it => it.text.size == 250)
  patent.put_claim(1, content)

  tab = open_tab("/")
  tab.resize(each(1440, 390), 900)
  store(tab, patent)
  paste_amendment(tab, first_amendment)
  tab.click("Source of 1.1")
  list = tab.bounding_box(css(".floating-panel"))
  expect is_within(list, tab.bounding_box(css("dialog form")))
  expect tab.texts(role(:option))[2..4].map(it => "{it[it.size - 7..]}") == ["lock D1", "gene D1"]
  expect tab.bounding_boxes(css("[role=option] :is(.old, .tag)")).all(it => is_within(it, list))
  for part in [".floating-panel", "[role=listbox]", "[role=option]"] {
    expect not tab.overflows_horizontally(css(part))
  }
}

test "another tab's change clears my choices, and isn't lost when I accept" {
  set_time_limit(120s)
  tab = tab_with(stool())
  paste_amendment(tab, first_amendment)
  choose_source(tab, "4.1", "Old 4.1 the seat is 30 cm wide D1")
  other = open_tab("/")
  other.click("D3 discloses 2.1")
  other.click("Expand claim 4")
  other.click("Delete")
  expect tab.has_text(css("dialog .alert"), "your choices were cleared")
  expect sources(tab, 4) == ["No source"]
  tab.click(accept)
  expect wires(other, "2.1") == ["D2 at para. 7", "D3"] and wires(other, "4.1").is_empty()
}

// A tab whose application has these claims, with D1 wired to the features that are named.
fn searched_tab(listing: [Text], labels: [Text]) -> BrowserTab {
  tab = tab_with(pasted(1, listing))
  for label in labels { tab.click("D1 discloses {label}") }
  tab
}

test "a claim that follows canceled ones and a footer is taken in, and the footer is quoted" {
  set_time_limit(120s)
  tab = searched_tab(["1. A pot comprising: a base."], ["1.1", "1.2"])
  footer: List<Text> = if each(true, false) { ["Page 2 of 3"] } else { [] }
  above: List<Text> = [
    "1. (Original) A pot comprising: a base.",
    "2. (Canceled)",
    "3-4. (Canceled)",
  ]
  paste_amendment(tab, above + footer + ["5. (New) The pot of claim 1, further comprising a lid."])
  expect tab.texts(css(".amended-claim strong"))
    == ["Claim 1 is independent", "Claim 5 depends on claim 1"]
  expect left_out(tab) == footer and tab.count(css(".left-out")) == footer.size
  tab.click(accept)
  expect findings(tab) == ["D1 alone", "5.1 unfound"] and marked_labels(tab) == ["5.1"]
  expect tab.texts(css("#claim-5 .text")) == ["a lid"]
}

fn antibody(heavy: Int, linker: Int) -> List<Text> {
  [
    "1. An antibody comprising: a heavy chain of SEQ ID NO: {heavy}; "
      + "and a light chain of SEQ ID NO: 2.",
    "2. The antibody of claim 1, wherein the linker is SEQ ID NO: {linker}.",
  ]
}

test "two sequences that are swapped lose their wires, and are New" {
  set_time_limit(120s)
  tab = searched_tab(antibody(1, 3), ["1.1", "1.2", "1.3", "2.1"])
  paste_amendment(tab, antibody(3, 1))
  expect lost(tab)
    == ["Old 1.2 a heavy chain of SEQ ID NO: 1 D1", "Old 2.1 the linker is SEQ ID NO: 3 D1"]
  tab.click(accept)
  expect marked_labels(tab) == ["1.2", "2.1"]
    and findings(tab) == ["1.2 unfound", "1.2, 2.1 unfound"]
  expect tab.texts(css(".feature:has([aria-pressed=true]) .label")) == ["1.1", "1.3"]
}

test "a claim that further comprises a lid is covered once the lid is wired" {
  set_time_limit(120s)
  tab = searched_tab(["1. A pot comprising: a base."], ["1.1", "1.2"])
  paste_amendment(tab, [
    "1. A pot comprising: a base.",
    "2. The pot of claim 1 , further comprising a lid.",
    "3. The pot of claim 1 and further comprising a lid.",
  ])

  tab.click(accept)
  tab.click("D1 discloses 2.1")
  tab.click("D1 discloses 3.1")
  expect findings(tab) == ["D1 alone", "D1 alone", "D1 alone"]
  expect tab.is_visible("Claim 2: Lid") and tab.is_visible("Claim 3: Lid")
}

test "a feature that was saved with a space before its comma keeps its wires when it's pasted again" {
  set_time_limit(120s)
  var patent = stool()
  var content = copy patent.claims[2]
  content.features[0].text = "the leg folds , twice"
  patent.put_claim(2, content)
  tab = tab_with(patent)
  expect tab.texts(css("#claim-2 .text")) == ["the leg folds , twice"]
  paste_amendment(tab, stool_listing.map(it => it.replace("folds", "folds , twice")))
  expect tab.is_visible("No wires will be lost.")
  tab.click(accept)
  expect wires(tab, "2.1") == ["D2 at para. 7"] and marked_labels(tab).is_empty()
}

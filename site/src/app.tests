import test_tabs { css, open_tab }
import ./helpers { cascade, up_to }
import ./page_helpers { findings, listing_field, store_text, tab_with }

with test_tabs

test "each box says what covers its claim, with a line for each alternative" {
  tab = open_tab("/")
  expect findings(tab) == [
    "D1 or D2 alone", "D1 alone", "D2 alone", "D1 + D3 combined", "Via 2: D1 alone",
    "Via 3: D1 + D2 combined", "6.1 unfound", "D1 + D3 + D4 combined", "D2 alone", "9.2 unfound",
  ]
  expect tab.count(css(".finding.is-single")) == 5 and tab.count(css(".finding.is-combined")) == 3
  expect tab.texts(css(".feature.is-unfound .label")) == ["6.1", "9.2"]
  expect tab.count(css(".dependency")) == 9 and tab.count(css(".wire")) == 16
}

test "unwiring an inherited feature changes the verdict on every claim below it" {
  tab = open_tab("/")
  tab.click("D1 discloses 1.3")
  expect tab.attribute("D1 discloses 1.3", "aria-pressed") == "false"
  expect tab.texts(css("#claim-1 .finding")) == ["D2 alone"]
  expect tab.texts(css("#claim-2 .finding")) == ["D1 + D2 combined"]
  tab.click("D2 discloses 1.3")
  expect tab.texts(css("#claim-9 .finding")) == ["1.3, 9.2 unfound"]
  expect tab.count(css(".wire")) == 14
}

test "a change can be undone and redone, and is still there after a reload" {
  tab = open_tab("/")
  expect tab.is_disabled("Undo") and tab.is_disabled("Redo")
  tab.click("D2 discloses 6.1")
  tab.press("ctrl+z")
  expect tab.texts(css("#claim-6 .finding")) == ["6.1 unfound"]
  tab.click("Redo")
  tab.type("Title of the application", "EP 123")
  tab.press("enter")
  tab.reload()
  expect tab.texts(css("#claim-6 .finding")) == ["D2 alone"]
  expect tab.value("Title of the application") == "EP 123"
}

test "two tabs keep each other's changes, and Undo can't erase the other's" {
  (first, second) = (open_tab("/"), open_tab("/"))
  first.click("D2 discloses 6.1")
  second.click("D3 discloses 9.2")
  expect first.count(css(".wire")) == 18 and second.count(css(".wire")) == 18
  expect first.is_disabled("Undo")
}

test "saved work that can't be read is reported" {
  tab = open_tab("/")
  store_text(tab, "nonsense")
  tab.reload()
  expect tab.has_text(css("p.alert"), "couldn't be read") and tab.count(css(".claim")) == 9
}

test "on a phone the details go under the diagram, and nothing sticks out" {
  tab = open_tab("/")
  tab.resize(390, 800)
  expect not tab.overflows_horizontally(css("html"))
  expect tab.bounding_box(css("aside")).width == 390.0
}

test "thirty claims on any preceding claim can be wired against eight documents" {
  set_time_limit(120s)
  wires = List.filled_by(30, index => up_to(8).filter(document => index % (document + 1) == 0))
  tab = tab_with(cascade(8, wires))
  tab.click("D1 discloses 2.1")
  expect tab.texts(css("#claim-2 .finding")) == ["D1 alone"]
  tab.click("Expand claim 30")
  expect tab.is_visible("268,435,456 alternatives, judged separately")
}

test "thirty claims can be wired when every set of eleven documents covers a different chain" {
  set_time_limit(120s)
  wires = List.filled_by(30, index => up_to(11).filter(document => document != index))
  tab = tab_with(cascade(11, wires))

  // Only the 2^17 chains that go through all of claims 2 to 12 need a combination. Once D1 lacks
  // claim 30's feature, so do as many again that skip claim 2.
  expect tab.texts(css("#claim-30 .is-combined")) == ["Combination only: 131,072 alternatives"]
  tab.click("Expand claim 30")
  tab.click("D1 discloses 30.1")
  expect tab.texts(css("#claim-30 .finding"))
    == ["One document: 268,173,312 alternatives", "Combination only: 262,144 alternatives"]
}

test "clicking and typing at random breaks nothing" {
  set_time_limit(120s)
  open_tab("/").run_random_steps(80)
}

type Leaving = enter | tab_key | escape | other_card | reload | new_tab

test "what's typed in a field outside a form is kept, however the field is left" {
  set_time_limit(120s)
  field = each("Title of the application", "Passage for 1.1")
  var tab = open_tab("/")
  for leaving in Leaving.all {
    tab.click("D1: Okafor")
    tab.type(field, " by {leaving.name} ")
    match leaving {
      :enter => tab.press("enter")
      :tab_key => tab.press("tab")
      :escape => tab.press("escape")
      :other_card => tab.click("D2: Lindqvist")
      :reload => tab.reload()
      :new_tab => {
        tab.close()
        tab = open_tab("/")
      }
    }

    tab.click("D1: Okafor")
    expect tab.value(field) == "by {leaving.name}"
  }
}

test "the browser asks before a reload just when a form has something to lose" {
  set_time_limit(120s)
  (button, field) = each(
    ("Add claim", "Feature 1"),
    ("Add document", "Name"),
    ("Paste your own claims", listing_field),
  )

  tab = open_tab("/")
  tab.click(button)
  tab.reload()
  expect tab.browser_messages().is_empty()
  tab.click(button)
  tab.type(field, "a lid")
  tab.reload()
  expect tab.browser_messages() == ["Leave site?"]
}

test "the browser asks before a reload for as long as the work couldn't be saved" {
  tab = open_tab("/")
  tab.set_storage_full(true)
  tab.click("D2 discloses 6.1")
  tab.reload()
  expect tab.browser_messages() == ["Leave site?"]
  tab.click("D2 discloses 6.1")
  tab.set_storage_full(false)
  tab.click("D3 discloses 9.2")
  tab.reload()
  expect tab.browser_messages().size == 1 and tab.count(css(".wire")) == 18
}

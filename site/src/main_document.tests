// Chooses a main document on the page, and reads back all that shows it.
import test_tabs { BrowserTab, css, open_tab }
import ./changes
import ./example { plant_pot }
import ./helpers { at, pasted }
import ./page_helpers {
  add_document, choose_from_menu, download_report, drop_file, findings, paste_amendment,
  store_unheard, stored_text, tab_with,
}
import ./patent { Document, Number }

with test_tabs

const box = "Main document"
const only_claim = "1. A stool comprising: a seat; a leg; and a strap."

fn click_box(tab: BrowserTab, document: Number) {
  tab.click(css("#document-{document}"))
  tab.click(box)
}

// The example, with D2 as the main document.
fn example_tab() -> BrowserTab {
  tab = open_tab("/")
  click_box(tab, 2)
  tab
}

// An application whose one claim has four features, with D4 as the main document.
fn one_claim_tab() -> BrowserTab {
  var patent = pasted(4, [only_claim])
  wires: List<(Number, Int)> = [(1, 3), (2, 4), (3, 3), (3, 4), (4, 1), (4, 2)]
  for (document, position) in wires {
    patent = changes.after(patent, :wire(document, at(1, position)))
  }

  tab = tab_with(patent)
  click_box(tab, 4)
  tab
}

fn open_file(tab: BrowserTab, contents: [u8]) {
  choose_from_menu(tab, "Open a file…")
  drop_file(tab, "saved.json", contents)
}

// The documents whose cards say "Main".
fn mains(tab: BrowserTab) -> List<Text> {
  tab.texts(css(".document")).filter(it => it.contains("Main")).map(it => "{it[..2]}")
}

fn combinations(tab: BrowserTab) -> List<Text> { tab.texts(css(".claim .finding.is-combined")) }

test "combinations start from the main document, and no other verdict changes" {
  set_time_limit(120s)
  tab = open_tab("/")
  overview = tab.texts(css("#inspector"))
  others = tab.texts(css(".claim .finding:not(.is-combined)"))
  expect mains(tab).is_empty() and others[..2] == ["D1 or D2 alone", "D1 alone"]
  click_box(tab, 2)
  expect tab.is_checked(box) and mains(tab) == ["D2"]
  expect combinations(tab)
    == ["D2 + D3 combined", "Via 3: D2 + D1 combined", "D2 + D3 + D4 combined"]
  expect tab.texts(css(".claim .finding:not(.is-combined)")) == others
  tab.click("Close")
  expect tab.texts(css("#inspector")) == overview
  tab.click("Expand claim 4")
  expect tab.texts(css(".verdict")) == ["Covered only by a combination, such as D2 + D3."]
  tab.click("Coverage chart")
  expect tab.texts(css("tbody .finding.is-combined"))
    == ["D2 + D3 combined", "D2 + D1 combined", "D2 + D3 + D4 combined"]
}

test "the report marks the main document, and starts its combinations from it" {
  set_time_limit(120s)
  text = download_report(example_tab())
  expect text.lines().filter(line => line.contains("Main"))
    == ["D2 Lindqvist (Balcony trough, 2004) [Main]"]
  expect text.lines().has("Claim 5 (1 › 3 › 5): Covered only by a combination, such as D2 + D1.")
}

test "ticking another box moves the choice, unticking leaves none, and each is one step for Undo" {
  set_time_limit(120s)
  untouched = download_report(open_tab("/", browser: "colleague"))
  tab = example_tab()
  click_box(tab, 1)
  expect mains(tab) == ["D1"]
  expect combinations(tab)
    == ["D1 + D3 combined", "Via 3: D1 + D2 combined", "D1 + D3 + D4 combined"]
  tab.click("D2: Lindqvist")
  expect not tab.is_checked(box)
  tab.click("Undo")
  expect tab.is_checked(box) and mains(tab) == ["D2"]
  tab.click(box)
  expect mains(tab).is_empty() and download_report(tab) == untouched
  tab.click("Undo")
  expect mains(tab) == ["D2"]
}

test "the choice lasts through a reload and in a file, and an older file has none" {
  set_time_limit(120s)
  tab = example_tab()
  tab.reload()
  expect mains(tab) == ["D2"]
  choose_from_menu(tab, "Save to a file")
  other = open_tab("/", browser: "colleague")
  open_file(other, tab.downloads()[0].body)
  expect mains(other) == ["D2"]

  older = `{"title":"Old","claims":[[1,{"title":"Pot","parents":[],"features":[{"text":"a pot",`
    + `"wires":[[2,"fig. 1"]],"is_new":false}]}]],"documents":[[2,{"title":"Ito","reference":""}]]}`
  open_file(other, older)
  other.click("Replace")
  expect findings(other) == ["D2 alone"] and mains(other).is_empty()
}

test "the fewest others are added, as the wires change" {
  set_time_limit(120s)
  tab = one_claim_tab()
  expect findings(tab) == ["D4 + D3 combined"]
  tab.click("D3 discloses 1.3")
  tab.click("D3 discloses 1.4")
  expect findings(tab) == ["D4 + D1 + D2 combined"]
}

test "a document that takes the deleted main one's number isn't main" {
  set_time_limit(120s)
  tab = one_claim_tab()
  tab.click("Delete")
  expect mains(tab).is_empty() and not download_report(tab).contains("Main")
  tab.click("Undo")
  expect mains(tab) == ["D4"]
  tab.click("D4: Paper 4")
  tab.click("Delete")
  add_document(tab, "Novak")
  tab.click("1.1 A stool")
  tab.click("1.2 a seat")
  expect tab.is_visible("D4: Novak") and not tab.is_checked(box) and mains(tab).is_empty()
  expect findings(tab) == ["D3 + D4 combined"]
}

test "the main document survives an amendment" {
  set_time_limit(120s)
  tab = one_claim_tab()
  paste_amendment(tab, [only_claim, "2. The stool of claim 1, wherein the leg folds."])
  tab.click("Take in these claims")
  expect mains(tab) == ["D4"] and findings(tab) == ["D4 + D3 combined", "2.1 unfound"]
}

test "two tabs share one choice, and one that missed a deletion can't choose that document" {
  set_time_limit(120s)
  tab = example_tab()
  other = open_tab("/")
  click_box(other, 4)
  expect mains(tab) == ["D4"] and not tab.is_checked(box)

  replaced = changes.after(plant_pot, :delete_document(2))
  novak = Document { title: "Novak" }
  newer = store_unheard(tab, changes.after(replaced, :put_document(2, novak)))
  tab.click(box)
  expect stored_text(tab) == newer
  expect tab.is_visible("D2: Novak") and not tab.is_checked(box) and mains(tab).is_empty()
}

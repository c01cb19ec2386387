// The steps and questions that the page tests share. helpers.tests has their applications.
import json
import test_tabs { BrowserTab, css, open_tab }
import ./patent { Patent }

const storage_key = "patent"

// A tab that shows this application.
pub fn tab_with(patent: Patent) -> BrowserTab {
  tab = open_tab("/")
  store(tab, patent)
  tab
}

// Saves an application as another tab would.
pub fn store(tab: BrowserTab, patent: Patent) { store_text(tab, json.encode(patent)) }

pub fn store_text(tab: BrowserTab, text: Str) { tab.store(:local, storage_key, text) }

// Another tab saves this while the tab is frozen, or in the back/forward cache. It returns the text
// that was saved.
pub fn store_unheard(tab: BrowserTab, patent: Patent) -> Text {
  text = json.encode(patent)
  tab.hide()
  tab.store(:local, storage_key, text, is_heard: false)
  tab.show()
  text
}

pub fn stored(tab: BrowserTab) -> Patent { json.decode<Patent>(stored_text(tab)) }

pub fn stored_text(tab: BrowserTab) -> Text {
  tab.stored(:local, storage_key) else panic("nothing is saved")
}

pub fn choose_from_menu(tab: BrowserTab, command: Str) {
  tab.click("File")
  tab.click(command)
}

pub fn add_document(tab: BrowserTab, name: Str) {
  tab.click("Add document")
  tab.type("Name", name)
  tab.click("Save document")
}

pub const listing_field = "Numbered claims, in English"

// These two leave the form open, with its preview.
pub fn paste_claims(tab: BrowserTab, text: Str) {
  choose_from_menu(tab, "Paste claims…")
  tab.type(listing_field, text)
}

pub fn paste_amendment(tab: BrowserTab, lines: [Text]) {
  choose_from_menu(tab, "Paste amended claims…")
  tab.type(listing_field, lines.join("\n"))
}

pub fn left_out(tab: BrowserTab) -> List<Text> { tab.texts(css(".left-out li")) }

// Drops a file on the dialog that "Open a file…" shows.
pub fn drop_file(tab: BrowserTab, name: Str, contents: [u8]) {
  tab.add_file(name, "application/json", contents)
  tab.drop_files(css(".drop-zone"), [name])
}

pub fn download_report(tab: BrowserTab) -> Text {
  choose_from_menu(tab, "Download a report")
  tab.downloads().last()?.text() else panic("nothing was downloaded")
}

// The lines at the foot of all the claims' boxes.
pub fn findings(tab: BrowserTab) -> List<Text> { tab.texts(css(".claim .finding")) }

// The features that the diagram marks "New".
pub fn marked_labels(tab: BrowserTab) -> List<Text> { tab.texts(css(".feature:has(.new) .label")) }

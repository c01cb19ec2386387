import test_tabs { BrowserTab, css, open_tab }
import ./example { plant_pot }
import ./page_helpers { store_unheard, stored, stored_text }

with test_tabs

fn miss_a_save(tab: BrowserTab) -> Text {
  store_unheard(tab, changes.after(plant_pot, :retitle("A day's work")))
}

test "a tab that missed another's save doesn't erase it" {
  tab = open_tab("/")
  _ = miss_a_save(tab)
  tab.click("D2 discloses 6.1")
  expect tab.value("Title of the application") == "A day's work"
  tab.click("D3 discloses 9.2")
  tab.reload()
  expect tab.value("Title of the application") == "A day's work"
  expect tab.texts(css("#claim-9 .finding")) == ["D1 + D3 combined"]
}

// The last step of each is taken after the missed save.
const ways_to_save: List<List<Text>> = [
  ["D2 discloses 6.1"],
  ["D2 discloses 6.1", "Undo"],
  ["D2 discloses 6.1", "Undo", "Redo"],
  ["Claim 4: Sensor and pump", "Delete"],
  ["Claim 4: Sensor and pump", "Edit", "Remove feature 1", "Save claim"],
  ["Add claim", "Save claim"],
  ["File", "New application"],
]

test "whatever would save over work that the tab hasn't shown is refused, and shows that work" {
  set_time_limit(120s)
  steps = ways_to_save[each(0..ways_to_save.size)]
  tab = open_tab("/")
  for step in steps[..steps.size - 1] { tab.click(step) }
  newer = miss_a_save(tab)
  tab.click(steps[steps.size - 1])
  expect stored_text(tab) == newer
  expect tab.screen().contains("changed in another tab")
  expect tab.count(css(".wire")) == 16 and tab.is_disabled("Undo") and tab.is_disabled("Redo")
}

test "the document form stays open if its save is refused" {
  tab = open_tab("/")
  tab.click("Add document")
  tab.type("Name", "Novak")
  _ = miss_a_save(tab)
  tab.click("Save document")
  expect tab.has_text(css(".problem"), "changed in another tab")
  tab.click("Save document")
  expect tab.is_visible("D5: Novak") and tab.value("Title of the application") == "A day's work"
}

test "changes still add up, and can be undone, while the storage is full" {
  tab = open_tab("/")
  tab.click("D1 discloses 3.1")
  tab.set_storage_full(true)
  for label in ["6.1", "7.1", "9.1"] { tab.click("D2 discloses {label}") }
  tab.click("Undo")
  expect tab.count(css(".wire")) == 19
}

const socket = "D1 discloses 2.1"
const tick_box = "2.1 a float that shows the water level"

// Each of these, from D1's panel, ends with a change that removes D1's wire to 2.1.
const ways_to_unwire: List<List<Text>> = [
  [socket],
  [tick_box],
  [socket, "Undo", "Redo"],
  [socket, socket, "Undo"],
]

test "a wire that's put straight back has its passage, whichever controls are used" {
  set_time_limit(120s)
  steps = ways_to_unwire[each(0..ways_to_unwire.size)]
  tab = open_tab("/")
  tab.click("D1: Okafor")
  for control in [socket, tick_box, "drag"] {
    // The passage is still being typed when the wire is removed.
    tab.type("Passage for 2.1", "fig. 4, by {control}")
    for step in steps { tab.click(step) }
    expect not tab.is_checked(tick_box)
    if control == "drag" {
      tab.drag("D1: Okafor", css("#claim-2 .feature .text"))
    } else {
      tab.click(control)
    }

    expect tab.attribute(socket, "data-tip") == "{socket} at fig. 4, by {control}"
  }
}

// What comes between a wire's removal and its return, and the passage that it then has.
table Interlude  | passage: Str {
  selection      | "fig. 4"
  refused_link   | "fig. 4"
  unaltered_form | "fig. 4"
  other_wire     | ""
  other_unwire   | ""
  undone_change  | ""
  new_title      | ""
  other_tab      | ""
  reload         | ""
}

test "a wire gets its passage back just when nothing has changed since it was removed" {
  set_time_limit(120s)
  interlude = Interlude.all[each(0..Interlude.all.size)]
  tab = open_tab("/")
  tab.click(socket)
  match interlude {
    :selection => tab.click("D2: Lindqvist")
    :refused_link => tab.drag("Add a claim that depends on claim 2", "Claim 1: Plant pot")
    :unaltered_form => for step in ["Claim 2: Level float", "Edit", "Save claim"] {
      tab.click(step)
    }
    :other_wire => tab.click("D2 discloses 2.1")
    :other_unwire => tab.click("D1 discloses 1.1")
    :undone_change => for step in ["D2 discloses 6.1", "Undo"] { tab.click(step) }
    :new_title => tab.type("Title of the application", "EP 123")
    :other_tab => {
      other = open_tab("/")
      for step in ["D2 discloses 6.1", "Undo"] { other.click(step) }
    }
    :reload => tab.reload()
  }

  tab.click(socket)
  features = stored(tab).claims[2].features
  expect features[0].wires.get(1) == interlude.passage
  expect features[0].wires.all((document, passage) => document == 1 or passage == "")
}

test "a passage doesn't come back to other words than it was noted for" {
  (claim, document) = each((2, 1), (9, 3))
  tab = open_tab("/")
  tab.double_click(css("#claim-{claim} .heading"))
  if claim == 2 { tab.type("Feature 1", "a laser") } else { tab.click("Remove feature 1") }
  tab.click("Save claim")
  label = "D{document} discloses {claim}.1"
  tab.press_in(label, "enter")
  expect tab.attribute(css("[aria-label='{label}']"), "data-tip") == label
}

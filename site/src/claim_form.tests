import test_tabs { BrowserTab, css, open_tab, role }
import ./helpers { up_to }
import ./page_helpers { stored }

with test_tabs

fn editing_claim_4() -> BrowserTab {
  tab = open_tab("/")
  tab.click("Claim 4: Sensor and pump")
  tab.click("Edit")
  tab
}

test "a new claim on either of two parents is judged along each" {
  tab = open_tab("/")
  tab.click("Claim 2: Level float")
  tab.click("Add dependent")
  tab.type("Depends on", "insect")
  tab.click(role(:option, "6 Insect flap"))
  tab.type("Short name", "Wheels")
  tab.type("Feature 1", "  three   wheels ")
  tab.press("enter")
  expect tab.is_focused("Feature 2")
  tab.click("Save claim")
  expect tab.texts(css("#claim-10 .text")) == ["three wheels"]
  expect tab.texts(css("#claim-10 .finding")) == ["Via 2: 10.1 unfound", "Via 6: 6.1, 10.1 unfound"]
}

test "wires stay with their feature when the one before it is removed" {
  tab = editing_claim_4()
  tab.click("Remove feature 1")
  tab.click("Save claim")
  expect tab.texts(css("#claim-4 .text")) == ["a pump that runs when the soil is dry"]
  expect tab.texts(css("#claim-4 [aria-pressed=true]")) == ["3"]
}

test "wires stay with their features when those change places" {
  tab = editing_claim_4()
  tab.press_in(css("dialog li:first-child > button"), "space")
  tab.press("down")
  tab.press("space")
  tab.click("Save claim")
  expect tab.texts(css("#claim-4 .text"))[1] == "a soil moisture sensor"
  expect tab.attribute("D4 discloses 4.2", "aria-pressed") == "true"
}

test "a bad number is explained, and the form keeps what was typed" {
  tab = editing_claim_4()
  tab.type("Feature 1", "a probe")
  for (number, problem) in [
    ("", "Give the claim a number from 1 to 9999."),
    ("5", "There is already a claim 5."),
    ("12", "Claim 7 can't depend on claim 12, which comes after it."),
  ] {
    tab.type("Number", number)
    tab.click("Save claim")
    expect tab.texts(css(".problem")) == [problem] and tab.value("Feature 1") == "a probe"
  }

  tab.click("Cancel")
  expect tab.is_disabled("Undo")
}

test "Escape asks before it throws away a half-filled form" {
  tab = open_tab("/")
  tab.click("Add claim")
  tab.type("Feature 1", "a lid")
  tab.press("escape")
  tab.click("Keep editing")
  expect tab.value("Feature 1") == "a lid"
  tab.press("escape")
  tab.click("Discard")
  tab.click("Add claim")
  expect tab.value("Feature 1") == "" and tab.count(css(".claim")) == 9
}

test "saving warns before it overwrites another tab's change to the claim" {
  tab = editing_claim_4()
  open_tab("/").click("D1 discloses 4.1")
  tab.click("Save claim")
  expect tab.has_text(css(".problem"), "changed in another tab") and tab.count(css(".wire")) == 17
  tab.click("Save claim")
  expect tab.count(css(".wire")) == 16
}

test "deleting a claim hands its dependents to its parent, and can be undone" {
  tab = open_tab("/")
  tab.click("Claim 4: Sensor and pump")
  tab.click("Delete")
  tab.click("Claim 9: Frost guard")
  expect tab.texts(css(".chain h4")) == ["From claim 1", "Claim 9's own"]
  tab.click("Undo")
  expect tab.texts(css(".chain h4")) == ["From claim 1", "From claim 4", "Claim 9's own"]
}

test "a renumbered claim keeps its parent, its dependents and its passages" {
  tab = open_tab("/")
  tab.click("Claim 6: Insect flap")
  tab.click("Delete")
  tab.double_click("Claim 4: Sensor and pump")
  tab.type("Number", "6")
  tab.click("Save claim")
  tab.click("Claim 9: Frost guard")
  expect tab.texts(css(".included small")) == ["1.1", "1.2", "1.3", "6.1", "6.2", "9.1", "9.2"]
  expect tab.attribute("D4 discloses 6.1", "data-tip") == "D4 discloses 6.1 at page 5"
  expect tab.count(css(".claim")) == 8
}

test "a claim can still be saved after another tab deletes a document that it cites" {
  tab = editing_claim_4()
  tab.type("Feature 1", "a probe")
  tab.click("Keep its wires")
  other = open_tab("/")
  other.click("D4: Moreau")
  other.click("Delete")
  tab.click("Save claim")
  tab.click("Save claim")
  expect tab.texts(css("#claim-4 .text"))[0] == "a probe" and tab.count(css(".wire")) == 13
}

fn rewording_the_float(text: Str) -> BrowserTab {
  tab = open_tab("/")
  tab.double_click("Claim 2: Level float")
  tab.type("Feature 1", text)
  tab
}

const laser = "a laser that shows the water level"

test "a reworded feature loses its wires, and one Undo brings back its words, wire and passage" {
  tab = rewording_the_float(laser)
  expect tab.is_visible("This feature is reworded, and will lose its wires.")
  expect not tab.is_checked("Keep its wires")
  tab.click("Save claim")
  expect tab.texts(css("#claim-2 .finding")) == ["2.1 unfound"] and tab.count(css(".wire")) == 15
  tab.click("Close")
  expect tab.texts(css(".standing.is-unfound strong")) == ["With a feature unfound"]
  expect tab.texts(css(".standing.is-unfound button")) == ["2", "6", "9"]
  tab.click("Undo")
  expect tab.texts(css("#claim-2 .text")) == ["a float that shows the water level"]
  expect tab.attribute("D1 discloses 2.1", "data-tip") == "D1 discloses 2.1 at fig. 4"
  expect tab.is_disabled("Undo")
}

test "a reworded feature keeps its wires and passages if the box is ticked" {
  tab = rewording_the_float(laser)
  tab.click("Keep its wires")
  expect tab.is_visible("This feature is reworded, and will keep its wires.")
  tab.click("Save claim")
  expect tab.texts(css("#claim-2 .text")) == [laser]
  expect tab.texts(css("#claim-2 .finding")) == ["D1 alone"]
  expect tab.attribute("D1 discloses 2.1", "data-tip") == "D1 discloses 2.1 at fig. 4"
}

test "new capitals and spacing, or the old words typed back, offer no box and lose nothing" {
  tab = rewording_the_float(each("a float that shows the water level", laser, ""))
  tab.type("Feature 1", "A  Float that shows the water level")
  expect tab.count(css(".rewording")) == 0
  tab.click("Save claim")
  expect tab.texts(css("#claim-2 .text")) == ["A Float that shows the water level"]
  expect tab.attribute("D1 discloses 2.1", "data-tip") == "D1 discloses 2.1 at fig. 4"
}

test "a space before a comma isn't a rewording, and is saved as it's typed" {
  tab = rewording_the_float("a float, red")
  tab.click("Keep its wires")
  tab.click("Save claim")
  tab.click("Edit")
  tab.type("Feature 1", "a float , red")
  expect tab.count(css(".rewording")) == 0
  tab.click("Save claim")
  expect tab.texts(css("#claim-2 .text")) == ["a float , red"]
  expect tab.attribute("D1 discloses 2.1", "data-tip") == "D1 discloses 2.1 at fig. 4"
  expect tab.texts(css("#claim-2 .finding")) == ["D1 alone"]
}

test "a tick lasts while the new words are typed, but not for another rewording" {
  tab = rewording_the_float("a laser")
  tab.click("Keep its wires")
  tab.type("Feature 1", laser)
  expect tab.is_checked("Keep its wires")
  tab.type("Feature 1", "a float that shows the water level")
  tab.type("Feature 1", "a lamp")
  expect not tab.is_checked("Keep its wires")
}

test "no box is offered for a feature that has no wires, or is left blank" {
  tab = open_tab("/")
  tab.double_click("Claim 9: Frost guard")
  tab.type("Feature 2", "a heater")
  tab.type("Feature 1", " ")
  expect tab.texts(css(".rewording"))
    == ["Left blank, this feature will be removed with its wires."]
}

test "each reworded feature has its own box, which moves with it" {
  tab = editing_claim_4()
  tab.type("Feature 1", "a probe")
  tab.click("Keep its wires")
  tab.type("Feature 2", "a valve")
  tab.press_in(css("dialog li:first-child > button"), "space")
  tab.press("down")
  tab.press("space")
  tab.click("Save claim")
  expect tab.texts(css("#claim-4 .text")) == ["a valve", "a probe"]
  expect tab.texts(css("#claim-4 .finding")) == ["4.1 unfound"] and tab.count(css(".wire")) == 15
  expect tab.attribute("D4 discloses 4.2", "data-tip") == "D4 discloses 4.2 at page 5"
}

test "a parent that's typed but not picked stops the claim from being saved" {
  tab = open_tab("/")
  tab.click("Add claim")
  tab.type("Feature 1", "a timer")
  tab.type("Depends on", "9")
  tab.press("tab")
  tab.click("Save claim")
  expect tab.texts(css(".problem")) == [
    "“9” is typed in “Depends on”, but not picked. Pick each parent from the list, or erase it.",
  ]
  expect tab.value("Depends on") == "9" and tab.value("Feature 1") == "a timer"
  expect tab.count(css("#claim-10")) == 0
  tab.click("Depends on")
  tab.click(role(:option, "9 Frost guard"))
  tab.click("Save claim")
  tab.click("Show all")
  tab.click("D3 discloses 10.1")
  expect tab.texts(css("#claim-10 .finding")) == ["9.2 unfound"]
}

test "Enter saves nothing while a parent is only typed, and erasing it lets the claim be saved" {
  tab = open_tab("/")
  tab.click("Add claim")
  tab.type("Feature 1", "a timer")
  tab.type("Depends on", "2 or 3")
  tab.press("enter")
  expect tab.count(css("#claim-10")) == 0 and tab.value("Depends on") == "2 or 3"
  tab.click("Cancel")
  tab.click("Claim 2: Level float")
  tab.click("Add dependent")
  tab.type("Depends on", "3")
  tab.type("Feature 1", "a timer")
  tab.click("Save claim")
  expect tab.count(css("#claim-10")) == 0 and tab.has_text(css(".problem"), "not picked")
  tab.type("Depends on", "")
  tab.press("tab")
  tab.click("Save claim")
  expect tab.texts(css(".chain h4")) == ["From claim 1", "From claim 2", "Claim 10's own"]
  expect tab.texts(css("#claim-10 .finding")) == ["10.1 unfound"]
}

test "Escape asks before it throws away a parent that's only typed" {
  tab = editing_claim_4()
  tab.type("Depends on", "3")
  tab.press("tab")
  tab.press("escape")
  tab.click("Keep editing")
  expect tab.value("Depends on") == "3"
}

type Stroke = type(Text) | paste(Text) | press(Text)

// Ways to fill in "Depends on", which leave it with a parent more or less, or with some text.
const fillings: List<List<Stroke>> = [
  [],
  [:type("3")],
  [:type("3"), :press("enter")],
  [:type("3"), :press("escape")],
  [:type("3"), :press("backspace")],
  [:type("3"), :press("enter"), :type("Insect")],
  [:type("no such claim"), :type(" ")],
  [:press("backspace")],
  [:press("backspace"), :paste("2, 3")],
]

// Each parent that's picked has a button to remove it.
fn shown_parents(tab: BrowserTab) -> List<Number> {
  up_to(9).filter(number => tab.count(css("[aria-label^='Remove: {number} ']")) == 1)
}

test "however it's filled in, a claim is saved with just the parents that its form shows" {
  set_time_limit(180s)
  (opener, number) = each(("Add claim", 10), ("Add dependent", 10), ("Edit", 7))
  tab = open_tab("/")
  for strokes in fillings {
    tab.click("Claim 7: Solar rim")
    tab.click(opener)
    tab.type("Short name", "Timer")
    tab.focus("Depends on")
    for stroke in strokes {
      match stroke {
        :type(text) => tab.type("Depends on", text)
        :paste(text) => tab.paste("Depends on", text)
        :press(key) => tab.press(key)
      }
    }

    tab.press("tab")
    (parents, typed) = (shown_parents(tab), tab.value("Depends on"))
    tab.click("Save claim")
    if typed.is_blank() {
      saved = stored(tab).claims[Number(number)]
      expect saved.title == "Timer" and saved.parents.keys().sorted() == parents
      tab.click("Undo")
    } else {
      expect tab.count(css(".problem")) == 1 and tab.value("Short name") == "Timer"
      expect (shown_parents(tab), tab.value("Depends on")) == (parents, typed)
      tab.click("Cancel")
      expect tab.is_disabled("Undo")
    }
  }
}

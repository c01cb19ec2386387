import test_tabs { BrowserTab, css, open_tab, wait }

with test_tabs

fn pull_d2_to_claim_6(tab: BrowserTab) {
  tab.point_at("D2: Lindqvist", 40.0, 20.0)
  tab.pointer_down()
  tab.point_at(css("#claim-6 .feature"), 60.0, 15.0)
}

test "a document that's dragged to a feature is wired to it, and stays so if that's done twice" {
  tab = open_tab("/")
  for _ in 0..2 {
    pull_d2_to_claim_6(tab)
    expect tab.texts(css(".target .label")) == ["6.1"] and tab.count(css(".loose")) == 1
    tab.pointer_up()
    expect tab.texts(css("#claim-6 .finding")) == ["D2 alone"] and tab.count(css(".loose")) == 0
  }
}

test "a drag does nothing if it's escaped, or let go over the paper" {
  tab = open_tab("/")
  pull_d2_to_claim_6(tab)
  tab.press("escape")
  tab.pointer_up()
  pull_d2_to_claim_6(tab)
  tab.point_at("Claim diagram", 60.0, 600.0)
  tab.pointer_up()
  expect tab.is_disabled("Undo") and tab.count(css(".loose")) == 0
}

test "a finger's drag does nothing if the browser cancels it" {
  tab = open_tab("/")
  tab.finger_down("D2: Lindqvist", 40.0, 20.0)
  tab.finger_move(css("#claim-6 .feature"), 60.0, 15.0)
  expect tab.count(css(".loose")) == 1
  tab.cancel_touch()
  expect tab.is_disabled("Undo") and tab.count(css(".loose")) == 0
}

test "a link is dragged from parent to child, and cut with its button" {
  tab = open_tab("/")
  tab.drag("Add a claim that depends on claim 2", "Claim 7: Solar rim")
  expect tab.texts(css("#claim-7 .finding"))
    == ["Via 2: D1 + D4 combined", "Via 4: D1 + D3 + D4 combined"]
  tab.click("Claim 7: Solar rim")
  tab.click("Cut claim 7 from claim 4")
  expect tab.texts(css("#claim-7 .finding")) == ["D1 + D4 combined"]
}

test "a link that would close a loop is refused with a reason" {
  tab = open_tab("/")
  tab.drag("Add a claim that depends on claim 9", "Claim 1: Plant pot")
  expect tab.is_visible("Claim 1 can't depend on claim 9, which comes after it.")
  expect tab.is_disabled("Undo") and not tab.is_visible("New claim")
  tab.click("Add a claim that depends on claim 9")
  expect tab.is_visible("New claim")
}

test "a document that's let go over the details isn't wired to a feature that they hide" {
  tab = open_tab("/")
  tab.resize(850, 800)
  wait(1s)
  expect tab.bounding_box(css("#claim-6 .feature")).x > tab.bounding_box("Details").x
  pull_d2_to_claim_6(tab)
  tab.pointer_up()
  expect tab.texts(css("#claim-6 .finding")) == ["6.1 unfound"]
}

// The details are beside the diagram in the first window, and under it in the second.
test "a wire or a link is made just when it's let go over a part of its target that shows" {
  set_time_limit(120s)
  (width, height) = each((1000, 800), (760, 650))
  handle = each("D2: Lindqvist", "Add a claim that depends on claim 1")
  tab = open_tab("/")
  tab.resize(width, height)
  wait(1s)
  canvas = tab.bounding_box("Claim diagram")
  var seen = Set<Bool>()
  for (number, x) in [(5, 20.0), (6, 150.0), (7, 20.0), (7, 150.0)] {
    target = css("#claim-{number} .feature")
    box = tab.bounding_box(target)
    shows = box.x + x < canvas.x + canvas.width and box.y + 10.0 < canvas.y + canvas.height
    seen.add(shows)
    tab.point_at(handle, 6.0, 6.0)
    tab.pointer_down()
    tab.point_at("Claim 1: Plant pot", 40.0, 10.0)
    tab.point_at(target, x, 10.0)
    expect tab.count(css(".target")) == if shows { 1 } else { 0 }
    tab.pointer_up()
    expect tab.is_enabled("Undo") == shows
    if shows { tab.click("Undo") }
  }

  expect seen.size == 2
}

test "a socket that's clicked twice keeps its passage, unless another change came between" {
  tab = open_tab("/")
  tab.double_click("D1 discloses 2.1")
  expect tab.attribute("D1 discloses 2.1", "data-tip") == "D1 discloses 2.1 at fig. 4"
  for socket in ["D1 discloses 2.1", "D2 discloses 6.1", "D1 discloses 2.1"] { tab.click(socket) }
  expect tab.attribute("D1 discloses 2.1", "aria-pressed") == "true"
  expect tab.attribute("D1 discloses 2.1", "data-tip") == "D1 discloses 2.1"
}

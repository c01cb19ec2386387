import test_tabs { BoundingBox, BrowserTab, css, open_tab, wait }
import ./helpers { cascade }
import ./page_helpers { store }

with test_tabs

test "the diagram starts out whole, moves with a drag, and its boxes still take clicks" {
  tab = open_tab("/")
  tab.resize(1440, 900)
  wait(1s)
  (canvas, before) = (tab.bounding_box("Claim diagram"), tab.bounding_box("D4 discloses 9.2"))
  expect before.x + before.width < canvas.x + canvas.width

  tab.click("Claim 9: Frost guard")
  tab.point_at("Claim diagram", 100.0, 600.0)
  tab.pointer_down()
  tab.point_at("Claim diagram", 60.0, 570.0)
  tab.pointer_up()
  after = tab.bounding_box("D4 discloses 9.2")
  expect (after.x - before.x).round() == -40.0 and (after.y - before.y).round() == -30.0
  expect tab.count(css(".claim.selected")) == 1

  tab.pointer_down()
  tab.pointer_up()
  expect tab.count(css(".claim.selected")) == 0
}

test "a box that's out of view comes back when it gets the focus" {
  tab = open_tab("/")
  for _ in 0..15 { tab.press_in("Claim diagram", "right") }
  expect not tab.bounding_box(css("#claim-1")).overlaps(tab.bounding_box("Claim diagram"))
  tab.focus("Claim 1: Plant pot")
  expect tab.bounding_box(css("#claim-1")).overlaps(tab.bounding_box("Claim diagram"))
}

test "a pan that begins on a socket makes no wire" {
  tab = open_tab("/")
  tab.point_at("D3 discloses 1.1", 8.0, 10.0)
  tab.pointer_down()
  tab.point_at("Claim diagram", 300.0, 500.0)
  tab.pointer_up()
  expect tab.count(css(".wire")) == 16
}

test "each wire runs from its document's card to a socket that's switched on" {
  tab = open_tab("/")
  for document in 1..=4 {
    card = tab.bounding_box(css("#document-{document}"))
    wires = tab.bounding_boxes(css(".wire.ink-{document}"))
    sockets = tab.bounding_boxes(css(".socket.ink-{document}[aria-pressed=true]"))
    expect wires.size == [5, 5, 3, 3][document - 1] and sockets.size == wires.size
    for at, wire in wires {
      socket = sockets[at]
      expect (wire.y - (card.y + card.height)).abs() < 2.0
      expect has_side_within(wire, card) and has_side_within(wire, socket)
      expect socket.y < wire.y + wire.height < socket.y + socket.height
    }
  }
}

test "each link runs from its parent's outlet to its child's box" {
  tab = open_tab("/")
  links = tab.bounding_boxes(css(".dependency"))
  ends = [(1, 2), (1, 3), (1, 4), (2, 5), (3, 5), (3, 6), (4, 7), (1, 8), (4, 9)]
  for at, (parent, child) in ends {
    reaching_over = BoundingBox {
      ..links[at],
      width: links[at].width + 3.0,
      height: links[at].height + 1.0,
    }

    expect reaching_over.overlaps(tab.bounding_box(css("#claim-{parent} .outlet")))
    expect reaching_over.overlaps(tab.bounding_box(css("#claim-{child} .heading")))
  }
}

fn has_side_within(line: BoundingBox, box: BoundingBox) -> Bool {
  [line.x, line.x + line.width].any(side => box.x < side < box.x + box.width)
}

test "Show all brings back what zooming in pushed out of view" {
  tab = open_tab("/")
  canvas = tab.bounding_box("Claim diagram")
  tab.click("Zoom in")
  expect not tab.bounding_box("D4 discloses 9.2").overlaps(canvas)
  tab.click("Show all")
  expect tab.bounding_box("D4 discloses 9.2").overlaps(canvas)
}

// How many claims the browser has drawn wholly outside the canvas.
fn outside(tab: BrowserTab) -> Int {
  canvas = tab.bounding_box("Claim diagram")
  tab.bounding_boxes(css(".claim")).count(box => not box.overlaps(canvas))
}

test "a button counts the claims that are out of view, and fits them in however many there are" {
  set_time_limit(120s)
  (claims, width, unseen) = each((15, 1440, 10), (20, 390, 18))
  tab = open_tab("/")
  tab.resize(width, 900)
  store(tab, cascade(2, List.filled(claims, [1])))
  wait(1s)
  expect outside(tab) == unseen
  tab.click("{unseen} claims out of view")
  expect outside(tab) == 0 and tab.count(css(".unseen")) == 0 and tab.is_focused("Claim diagram")

  // Panning doesn't undo the fit.
  fitted = tab.bounding_box(css("#claim-1")).width
  tab.press("down")
  expect (tab.bounding_box(css("#claim-1")).width - fitted).abs() < 0.01
}

test "the count of claims out of view follows a pan in each direction" {
  set_time_limit(120s)
  key = each("left", "right", "up", "down")
  tab = open_tab("/")
  tab.resize(1440, 900)
  wait(1s)
  expect tab.count(css(".unseen")) == 0
  for _ in 0..3 {
    for _ in 0..3 { tab.press_in("Claim diagram", key) }
    count = outside(tab)
    expected = if count == 0 { [] } else { ["{count.with_noun("claim", "claims")} out of view"] }
    expect tab.texts(css(".unseen")) == expected
  }

  expect outside(tab) > 0
}

import ./example { plant_pot }
import ./helpers { Sketch, patent_of }

fn layout_of(patent: Patent) -> Layout {
  lay_out(patent, Map.of(patent.claim_numbers(), number => (number, 1)))
}

test "each claim is one column to the right of its deepest parent" {
  expect layout_of(plant_pot).boxes.map(box => box.x / 374) == [0, 1, 1, 1, 2, 2, 2, 1, 2]
}

test "no boxes overlap, and all are inside the diagram" (sketches: List<Sketch>) {
  layout = layout_of(patent_of(sketches))
  for box in layout.boxes {
    expect box.x + box_width <= layout.width and box.y + box.height <= layout.height
    for other in layout.boxes.filter(it => it.x == box.x and it.number < box.number) {
      expect other.y + other.height < box.y or box.y + box.height < other.y
    }
  }
}

test "a link joins its two claims, and passes behind no other" (sketches: List<Sketch>) {
  layout = layout_of(patent_of(sketches))
  for link in layout.links {
    touched = layout.boxes.filter(
      box => link.stops.any(it => it.x == box.x and box.y <= it.y <= box.y + box.height)
    )
    expect touched.map(box => box.number) == [link.parent, link.child]
  }
}

expect lines_for("a container for soil") == 1
expect lines_for("a water reservoir below the container") == 2
expect lines_for("x".repeat(60)) == 3 and lines_for("word ".repeat(200)) == most_lines

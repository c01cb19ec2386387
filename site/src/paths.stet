// The SVG paths of the diagram's lines.
import ./layout { Link, Point, box_width, bus_y, card_height, card_x, column_gap }

const corner = 7
const stem_inset = 24
const sag = 30

pub fn of_link(link: Link) -> Text {
  var path = "M{link.stops[0].x + box_width} {link.stops[0].y}"
  for step in 1..link.stops.size {
    (from, to) = (link.stops[step - 1], link.stops[step])
    middle = to.x - column_gap / 2
    path += " {elbow(middle, from.y, to.y)} H{to.x}"
  }

  path
}

// An S-bend across the gap between two columns.
fn elbow(middle: Int, from_y: Int, to_y: Int) -> Text {
  (left, right) = (middle - column_gap / 2, middle + column_gap / 2 - corner)
  "H{left} C{right} {from_y} {left} {to_y} {right} {to_y}"
}

// A wire drops from its document's card, runs across to its lane, and drops again to the socket.
pub fn of_wire(lane: Int, socket: Point) -> Text {
  (x, y) = (card_x(lane) + stem_inset, bus_y(lane))
  turn = ((socket.x - x) / 2).clamp(-corner, corner)
  "M{x} {card_height} V{y - corner} Q{x} {y} {x + turn} {y} H{socket.x - turn} "
    + "Q{socket.x} {y} {socket.x} {y + corner} V{socket.y}"
}

// A line that's being dragged sags a little, as a real wire would.
pub fn of_loose_end(start: Point, end: Point) -> Text {
  "M{start.x} {start.y} Q{(start.x + end.x) / 2} {max(start.y, end.y) + sag} {end.x} {end.y}"
}

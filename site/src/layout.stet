// Works out where the diagram's boxes go, in pixels.
//
// Documents are in a row along the top. Claims are in columns below them, each to the right of all
// its parents. Beside each column every document has a lane for its wires, so none crosses a box.
import ./expansion { Place }
import ./patent { Number, Patent }

pub const box_width = 236
pub const header_height = 36
pub const finding_height = 26
pub const card_width = 220
pub const card_height = 52
pub const lane_width = 22
pub const lane_margin = 6
pub const column_gap = 44

const card_gap = 20
const bus_gap = 8
const row_gap = 18
const line_height = 17
const row_padding = 12
const letters_per_line = 27
const most_lines = 4

pub data Point { x: Int, y: Int }

pub data FeatureRow { place: Place, top: Int, lines: Int }

pub fn FeatureRow.height(self) -> Int { @lines * line_height + row_padding }

pub data ClaimBox { key number: Number, x: Int, y: Int, height: Int, rows: List<FeatureRow> }

// A link stops at the left edge of each column, from its parent's header to its child's.
pub data Link { parent: Number, child: Number, stops: List<Point> }

pub data Layout {
  documents: List<Number>,
  boxes: List<ClaimBox>,
  links: List<Link>,
  width: Int,
  height: Int,
}

// The top of each slot in a column. A slot holds a claim, or else is a gap kept for the links that
// pass through from that claim to later columns.
type Column = Map<Number, Int>

// `finding_counts` says how many lines of findings each claim has at its foot.
pub fn lay_out(patent: Patent, finding_counts: Map<Number, Int>) -> Layout {
  depths = depths_of(patent)
  heights = Map.of(patent.claim_numbers(), number => {
    rows = feature_rows(patent, number, 0)
    (
      number,
      header_height + rows.sum(row => row.height()) + finding_counts[number] * finding_height,
    )
  })

  documents = patent.document_numbers()
  top = bus_y(documents.size) + row_gap
  columns = stack_columns(patent, depths, heights, top)
  pitch = box_width + lane_margin + documents.size * lane_width + column_gap
  boxes = depths.map((number, depth) => {
    y = columns[depth][number]
    ClaimBox {
      number,
      x: depth * pitch,
      y,
      height: heights[number],
      rows: feature_rows(patent, number, y),
    }
  })

  links = links_of(patent, depths, columns, pitch)
  bottoms =
    boxes.map(it => it.y + it.height) + columns.flat_map(it => it.map((_, y) => y + header_height))
  width = max(columns.size * pitch - column_gap, card_x(documents.size) - card_gap)
  Layout { documents, boxes, links, width: max(width, box_width), height: bottoms.max() else top }
}

pub fn Layout.foot_of_card(self, document: Number) -> Point? {
  Point { x: card_x(try @documents.find(document)) + card_width / 2, y: card_height }
}

// Where the links to a claim's children leave its box.
pub fn Layout.outlet_of(self, number: Number) -> Point? {
  box = try @boxes.first_where(it => it.number == number)
  Point { x: box.x + box_width, y: box.y + header_height / 2 }
}

pub fn Layout.claim_under(self, point: Point) -> Number? { @box_under(point)?.number }

pub fn Layout.feature_under(self, point: Point) -> Place? {
  box = try @box_under(point)
  box.rows.first_where(row => row.top <= point.y < row.top + row.height())?.place
}

// The sockets beside a box count as part of it.
fn Layout.box_under(self, point: Point) -> read ClaimBox? {
  width = box_width + lane_margin + @documents.size * lane_width
  @boxes.first_where(
    box => box.x <= point.x < box.x + width and box.y <= point.y < box.y + box.height
  )
}

pub fn card_x(lane: Int) -> Int { lane * (card_width + card_gap) }

// The height at which a document's wires run across to the columns.
pub fn bus_y(lane: Int) -> Int { card_height + 16 + lane * bus_gap }

// Where a document's lane meets a feature.
pub fn socket(box: ClaimBox, row: FeatureRow, lane: Int) -> Point {
  x = box.x + box_width + lane_margin + lane * lane_width + lane_width / 2
  Point { x, y: row.top + row.height() / 2 }
}

// Each claim's column, in order of their numbers.
fn depths_of(patent: Patent) -> Map<Number, Int> {
  var depths = Map<Number, Int>()
  for number in patent.claim_numbers() {
    depths[number] = patent.claims[number].parents.map(parent => depths[parent] + 1).max() else 0
  }

  depths
}

// Puts each slot level with the highest one that leads to it, or as near below that as it fits.
fn stack_columns(
  patent: Patent,
  depths: Map<Number, Int>,
  heights: Map<Number, Int>,
  top: Int,
) -> List<Column> {
  reaches =
    Map.of(depths.keys(), it => (it, patent.children(it).map(child => depths[child]).max() else 0))
  var columns = List<Column>(), previous: Column = Map()
  for depth in 0..=(depths.values().max() else 0) {
    var wanted = List<(Int, Number)>()
    for number, own_depth in depths {
      if own_depth < depth < reaches[number] { wanted.push((previous[number], number)) }
      if own_depth != depth { continue }
      wanted.push((patent.claims[number].parents.map(it => previous[it]).min() else top, number))
    }

    var column: Column = Map(), free = top
    for (y, number) in wanted.sorted() {
      column[number] = max(y, free)
      free = column[number]
        + (if depths[number] == depth { heights[number] + row_gap } else { header_height })
    }

    columns.push(column)
    previous = column
  }

  columns
}

fn links_of(patent: Patent, depths: Map<Number, Int>, columns: [Column], pitch: Int) -> List<Link> {
  depths.keys().flat_map(child => patent.claims[child].parents.keys().sorted().map(parent => {
    stops = List.filled_by(depths[child] - depths[parent] + 1, step => {
      depth = depths[parent] + step
      Point {
        x: depth * pitch,
        y: columns[depth][if depth == depths[child] { child } else { parent }] + header_height / 2,
      }
    })

    Link { parent, child, stops }
  }))
}

fn feature_rows(patent: Patent, number: Number, box_top: Int) -> List<FeatureRow> {
  var rows = List<FeatureRow>(), top = box_top + header_height
  for index, feature in patent.claims[number].features {
    row = FeatureRow { place: Place { claim: number, index }, top, lines: lines_for(feature.text) }
    top += row.height()
    rows.push(row)
  }

  rows
}

// This guesses how the browser will wrap the text. Any that doesn't fit ends in an ellipsis.
fn lines_for(text: Str) -> Int {
  var lines = 1, used = 0
  for word in text.split(' ') {
    width = word.char_count() + 1
    if used > 0 and used + width > letters_per_line + 1 { (lines, used) = (lines + 1, 0) }
    used += width
    while used > letters_per_line + 1 { (lines, used) = (lines + 1, used - letters_per_line) }
  }

  min(lines, most_lines)
}

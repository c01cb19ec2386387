// Which part of the diagram is in view.
import page { Rect }
import extra/gestures { Motion, Placement }
import ./layout { ClaimBox, Point, box_width }
import ./scene

pub const max_scale = 2.0

const usual_min_scale = 0.1
const margin = 22.0

// Below this the text is too small to read, so a large diagram first shows just its corner.
const least_readable_scale = 0.7

// The canvas's place in the window.
pub var frame = Rect { x: 0.0, y: 0.0, width: 1000.0, height: 800.0 }

// Until the person moves the diagram, it's kept fitted to the canvas.
var moved: Placement? = none

pub live placement = @moved else fitted(least_readable_scale)

// The scale at which the whole diagram just fits.
live whole_scale = min(
  max(@frame.width - 2.0 * margin, 1.0) / F64(scene.plan.width),
  max(@frame.height - 2.0 * margin, 1.0) / F64(scene.plan.height),
)

// However large the diagram is, it can be made small enough to show every claim.
pub live min_scale = min(usual_min_scale, @whole_scale)

// How many claims are wholly out of view.
pub live unseen_count = scene.plan.boxes.count(box => not shows_part_of(box))

fn shows_part_of(box: ClaimBox) -> Bool {
  Placement { x, y, scale } = @placement
  (left, top) = (x + F64(box.x) * scale, y + F64(box.y) * scale)
  -F64(box_width) * scale < left < @frame.width and -F64(box.height) * scale < top < @frame.height
}

fn fitted(least_scale: F64) -> Placement {
  scale = @whole_scale.clamp(least_scale, 1.15)
  Placement {
    x: max((@frame.width - F64(scene.plan.width) * scale) / 2.0, margin),
    y: margin,
    scale,
  }
}

pub fn set_frame(measured: Rect?) {
  if measured is some(rect) and rect.width > 0.0 { @frame = rect }
}

// These two take a position from the canvas's corner.
pub fn shows(x: F64, y: F64) -> Bool { 0.0 <= x < @frame.width and 0.0 <= y < @frame.height }

pub fn point_under(x: F64, y: F64) -> Point? {
  (across, down) = @placement.point_under(x, y)
  Point { x: try across.round().to_int(), y: try down.round().to_int() }
}

pub fn reset() { @moved = none }

pub fn show_all() { @moved = fitted(@min_scale) }

pub fn follow(motion: Motion) {
  // The zoom buttons and the 0 key ask to see everything by a scale of zero.
  if motion.scale == 0.0 { return show_all() }
  var next = @placement
  next.follow(motion, min_scale: @min_scale, max_scale: max_scale)
  @moved = next
}

pub fn zoom_by(scale: F64) {
  follow(Motion { x: @frame.width / 2.0, y: @frame.height / 2.0, scale })
}

// Brings an element to the middle of the canvas if none of it shows.
pub fn bring_into_view(selector: Str) {
  found = page.rect(selector) else return
  if found.width == 0.0 or found.overlaps(@frame) { return }
  dx = @frame.x - found.x + (@frame.width - found.width) / 2.0
  dy = @frame.y - found.y + (@frame.height - found.height) / 2.0
  follow(Motion { x: 0.0, y: 0.0, dx, dy })
}

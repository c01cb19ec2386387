// Which part of the diagram is in view.
import page { Rect }
import extra/gestures { Motion, Placement }
import ./layout { Point }
import ./scene

pub const min_scale = 0.1
pub const max_scale = 2.0

const margin = 22.0

// Below this the text is too small to read, so a large diagram first shows just its corner.
const least_readable_scale = 0.7

// The canvas's place in the window.
pub var frame = Rect { x: 0.0, y: 0.0, width: 1000.0, height: 800.0 }

// Until the person moves the diagram, it's kept fitted to the canvas.
var moved: Placement? = none

pub live placement = @moved else fitted(least_readable_scale)

fn fitted(least_scale: F64) -> Placement {
  across = (@frame.width - 2.0 * margin) / F64(scene.plan.width)
  down = (@frame.height - 2.0 * margin) / F64(scene.plan.height)
  scale = min(across, down).clamp(least_scale, 1.15)
  Placement {
    x: max((@frame.width - F64(scene.plan.width) * scale) / 2.0, margin),
    y: margin,
    scale,
  }
}

pub fn set_frame(measured: Rect?) {
  if measured is some(rect) and rect.width > 0.0 { @frame = rect }
}

// These two take a position from the canvas's corner.
pub fn shows(x: F64, y: F64) -> Bool { 0.0 <= x < @frame.width and 0.0 <= y < @frame.height }

pub fn point_under(x: F64, y: F64) -> Point? {
  (across, down) = @placement.point_under(x, y)
  Point { x: try across.round().to_int(), y: try down.round().to_int() }
}

pub fn reset() { @moved = none }

pub fn follow(motion: Motion) {
  // The zoom buttons and the 0 key ask to see everything by a scale of zero.
  if motion.scale == 0.0 {
    @moved = fitted(min_scale)
    return
  }

  var next = @placement
  next.follow(motion, min_scale: min_scale, max_scale: max_scale)
  @moved = next
}

pub fn zoom_by(scale: F64) {
  follow(Motion { x: @frame.width / 2.0, y: @frame.height / 2.0, scale })
}

// Brings an element to the middle of the canvas if none of it shows.
pub fn bring_into_view(selector: Str) {
  found = page.rect(selector) else return
  if found.width == 0.0 or found.overlaps(@frame) { return }
  dx = @frame.x - found.x + (@frame.width - found.width) / 2.0
  dy = @frame.y - found.y + (@frame.height - found.height) / 2.0
  follow(Motion { x: 0.0, y: 0.0, dx, dy })
}

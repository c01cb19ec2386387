// A wire or a link that's being dragged across the diagram.
import ./changes { Change }
import ./layout { Point }
import ./patent { Number }
import ./scene
import ./viewport
import ./workspace

// What a drag starts from: a document's card, or a claim's outlet.
pub type Handle = document(Number) | parent(Number)

pub var held: Handle? = none

pub live fixed_end: Point? = match @held {
  some(:document(number)) => scene.plan.foot_of_card(number)
  some(:parent(number)) => scene.plan.outlet_of(number)
  none => none
}

// Where the pointer is, from the canvas's corner. It's none until the pointer has moved.
var pointer: (F64, F64)? = none

pub live loose_end: Point? = if @pointer is some((x, y)) {
  viewport.point_under(x, y)
} else {
  none
}

// The diagram goes on behind the toolbar and the details, where nothing can be aimed at.
live aim: Point? = if @pointer is some((x, y)) and viewport.shows(x, y) { @loose_end } else { none }

// What letting go would do. The diagram highlights its target, so what's shown is what happens.
pub live planned: Change? = match (@held, @aim) {
  (some(:document(document)), some(point)) =>
    scene.plan.feature_under(point).map(place => Change.wire(document, place))
  (some(:parent(parent)), some(point)) => link_to(parent, scene.plan.claim_under(point))
  else => none
}

fn link_to(parent: Number, target: Number?) -> Change? {
  child = try target
  if child == parent { none } else { Change.link(parent, child) }
}

pub fn grab(from: Handle, event: PointerEvent) {
  if event.button == 0 { @held = from }
}

pub fn pull_to(x: F64, y: F64) { @pointer = (x, y) }

pub fn let_go() {
  if @planned is some(change) { workspace.change(change) }
  cancel()
}

pub fn cancel() { (@held, @pointer) = (none, none) }

// A wire or a link that's being dragged across the diagram.
import ./changes { Change }
import ./layout { Point }
import ./patent { Number }
import ./scene
import ./workspace

pub type Source = document(Number) | parent(Number)

pub var source: Source? = none

pub live fixed_end: Point? = match @source {
  some(:document(number)) => scene.plan.foot_of_card(number)
  some(:parent(number)) => scene.plan.outlet_of(number)
  none => none
}

// Where the loose end is in the diagram. It's none until the pointer has moved.
pub var loose_end: Point? = none

// What letting go would do. The diagram highlights its target, so what's shown is what happens.
pub live planned: Change? = match (@source, @loose_end) {
  (some(:document(document)), some(point)) =>
    scene.plan.feature_under(point).map(place => Change.wire(document, place))
  (some(:parent(parent)), some(point)) => link_to(parent, scene.plan.claim_under(point))
  else => none
}

fn link_to(parent: Number, target: Number?) -> Change? {
  child = try target
  if child == parent { none } else { Change.link(parent, child) }
}

pub fn grab(from: Source, event: PointerEvent) {
  if event.button == 0 { @source = from }
}

pub fn pull_to(x: F64, y: F64) {
  @loose_end = Point { x: x.round().to_int() else return, y: y.round().to_int() else return }
}

pub fn let_go() {
  if @planned is some(change) { workspace.change(change) }
  cancel()
}

pub fn cancel() { (@source, @loose_end) = (none, none) }

// The patent that's open. It's saved in the browser after every change, and each can be undone.
import router
import storage
import extra/undo { History }
import widgets/toasts
import ./changes { Change }
import ./example
import ./expansion { Place }
import ./patent { Number, Patent }
import ./saved
import ./survey { survey }

const out_of_date = "This application was changed in another tab. Check it, and try again."
pub const too_tangled = "That would leave too many different alternatives to judge."

var history = History<Patent>.new(max_steps: 200)

// The patent before this tab's last save, which may have been an Undo or a Redo.
var previous: Patent? = none

// If the history outlasted another tab's change, Undo would erase that tab's work.
live slot = storage.slot(
  "patent",
  example.plant_pot,
  from_text: saved.parse,
  on.outside_change: forget_the_past(),
)

pub live patent = @slot.value
pub live is_unreadable = @slot.is_unreadable
pub live can_undo = @history.can_undo()
pub live can_redo = @history.can_redo()

pub live alternatives = survey(@patent) catch _ { panic("a tangled patent is never let in") }

task guard_unsaved_work {
  run while @slot.has_failed

  await router.ask_before_leaving("Your work couldn't be saved in this browser. Leave anyway?")
}

fn forget_the_past() {
  @history.clear()
  @previous = none
}

// Makes a change, or else returns why it can't be made.
pub fn try_change(change: Change) -> Text? {
  next = changes.after_last(@previous, @patent, change) catch refusal { return refusal.reason() }
  _ = survey(next) catch _ { return too_tangled }

  if next == @patent { return none }
  before = copy @patent
  if not save(next) { return out_of_date }
  @history.record(before)
  none
}

// A tab that was frozen may have missed another's save. Then this shows that work and returns
// false.
fn save(next: Patent) -> Bool {
  shown = copy @patent
  is_saved = @slot.change(newest => {
    is_shown = newest == shown
    if is_shown { newest = next }
    is_shown
  })

  if is_saved { @previous = shown }
  is_saved
}

// Makes a change, or else tells the person why not and returns false.
pub fn change(wanted: Change) -> ignorable Bool {
  reason = try_change(wanted) else return true
  toasts.show(reason, kind: :warning)
  false
}

pub fn set_wired(document: Number, place: Place, is_wired: Bool) {
  change(if is_wired { :wire(document, place) } else { :unwire(document, place) })
}

fn restore(version: Patent) {
  if not save(version) { toasts.show(out_of_date, kind: :warning) }
}

pub fn undo_change() {
  var current = copy @patent
  if @history.undo(edit current) { restore(current) }
}

pub fn redo_change() {
  var current = copy @patent
  if @history.redo(edit current) { restore(current) }
}

// A text field outside any form. It can't rely on `on.change`, which never comes if the field
// is removed or the page is reloaded. Nor can it save each letter, since every change surveys all
// the claims again.
import ./changes { Change }
import ./workspace

// What's been typed since the last save. It's kept here so that it outlasts its field.
var unsaved: Change? = none

fn save() {
  if @unsaved.take() is some(change) { workspace.change(change) }
}

task save_at_a_pause {
  restart on @unsaved

  await sleep(1s)
  save()
}

task save_before_leaving {
  run while @unsaved is not none

  await Window.wait_for(["pagehide", "visibilitychange"])
  save()
}

// `change_to` gives the change that would save a text.
pub view SavedField(label: Str, saved: Str, change_to: fn(Text) -> Change, ...input) {
  // What's saved is trimmed, so this keeps the space that comes before the next word.
  var typed: Text? = none

  <input
    aria-label={label}
    value={@typed else saved}
    on.input={(@typed, @unsaved) = (value, change_to(value.trim()))}
    on.keydown.enter={save()}
    on.keydown.escape={save()}
    on.blur={
      save()
      @typed = none
    }
    ...
  />
}

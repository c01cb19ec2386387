// The frame that the forms share.
import widgets/dialog
import ./editing

// If the form `is_changed`, Escape asks before it throws the work away.
pub view FormDialog(
  title: Str,
  accept: Str,
  is_changed: Bool,
  problem: Str?,
  on.save,
  children: view(),
) {
  action dismiss() {
    skip if running

    if not is_changed
        or await dialog.confirm(
          "Discard what you've entered?",
          accept: "Discard",
          decline: "Keep editing",
        ) {
      editing.close()
    }
  }

  <dialog.AlertDialog class="form" aria-label={title} on.close={dismiss()}>
    <form on.submit={on.save()}>
      <h2>{title}</h2>
      children()
      if problem is some(text) { <p class="alert danger problem" role="alert">{text}</p> }
      <footer>
        <button type="button" on.click={editing.close()}>"Cancel"</button>
        <button class="primary">{accept}</button>
      </footer>
    </form>
  </dialog.AlertDialog>
}

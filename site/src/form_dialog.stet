// The frame that the forms share.
import router
import widgets/dialog
import ./editing

// If the form `is_changed`, Escape and a reload ask before they throw the work away.
pub view FormDialog(
  title: Str,
  accept: Str,
  is_changed: Bool,
  problem: Str?,
  on.save,
  children: view(),
  is_wide: Bool = false,
) {
  task guard_draft {
    run while is_changed

    await router.ask_before_leaving("Leave without saving this form?")
  }

  action dismiss() {
    skip if running

    if not is_changed
        or await dialog.confirm(
          "Discard what you've entered?",
          accept: "Discard",
          decline: "Keep editing",
        ) {
      editing.close()
    }
  }

  <dialog.AlertDialog
    class={if is_wide { "form roomy" } else { "form" }}
    aria-label={title}
    on.close={dismiss()}
  >
    <form on.submit={on.save()}>
      <h2>{title}</h2>
      children()
      if problem is some(text) { <p class="alert danger problem" role="alert">{text}</p> }
      <footer>
        <button type="button" on.click={editing.close()}>"Cancel"</button>
        <button class="primary">{accept}</button>
      </footer>
    </form>
  </dialog.AlertDialog>
}

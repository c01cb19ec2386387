// Draws whichever form is open.
import widgets/dialog
import ./claim_form { ClaimForm }
import ./editing

pub view Dialogs() {
  if editing.form is some(form) {
    match form {
      :new_claim(number, content) => <ClaimForm
        first_number={number}
        first={content}
        is_new={true}
      />
      :old_claim(number, content) => <ClaimForm
        first_number={number}
        first={content}
        is_new={false}
      />
    }
  }
  <dialog.ConfirmDialog/>
}

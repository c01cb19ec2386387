// Draws whichever form is open.
import widgets/dialog
import ./amendment_form { AmendmentForm }
import ./claim_form { ClaimForm }
import ./disk { OpenDialog }
import ./document_form { DocumentForm }
import ./editing
import ./paste_form { PasteForm }

pub view Dialogs() {
  if editing.form is some(form) {
    match form {
      :new_claim(number, content) => <ClaimForm
        first_number={number}
        first={content}
        is_new={true}
      />
      :old_claim(number, content) => <ClaimForm
        first_number={number}
        first={content}
        is_new={false}
      />
      :file => <OpenDialog/>
      :paste => <PasteForm/>
      :amendment => <AmendmentForm/>
      :document(number, document) => <DocumentForm number={number} first={document}/>
    }
  }
  <dialog.ConfirmDialog/>
}

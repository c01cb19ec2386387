// Saves the application and its report as files, and opens a saved one.
import browser
import json
import uploads
import widgets/dialog
import ./editing
import ./report { report, title_of }
import ./saved
import ./workspace

pub fn save_application() {
  Files.download(File([json.encode(workspace.patent)], "{title_of(workspace.patent)}.json"))
}

pub fn save_report() {
  text = report(workspace.patent, workspace.alternatives)
  Files.download(File([text], "{title_of(workspace.patent)}.txt"))
}

pub view OpenDialog() {
  var refused: Text? = none

  action open_file(file: File) {
    queue if running

    text = await Files.read_text(file)
    if saved.parse(text else "") is some(opened) {
      editing.switch_to(opened)
    } else {
      @refused = Files.name(file)
    }
  }

  <dialog.Dialog aria-label="Open a file" on.close={editing.close()}>
    <h2>"Open a file"</h2>
    <uploads.DropZone class="empty" on.files={if value.first() is some(file) { open_file(file) }}>
      <p>"Drop an application that was saved from this page."</p>
      <uploads.FileButton
        accept=".json"
        multiple={false}
        on.files={for file in value { open_file(file) }}
      >
        "Choose a file"
      </uploads.FileButton>
    </uploads.DropZone>
    if @refused is some(name) {
      <p class="alert danger" role="alert">
        "{name} isn't an application that this page can read."
      </p>
    }
    <footer><button type="button" on.click={editing.close()}>"Cancel"</button></footer>
  </dialog.Dialog>
}

// The bar along the top of the page.
import icons { Icon }
import ./commands
import ./marks { IconButton }
import ./workspace

pub view Toolbar() {
  <header class="toolbar">
    <h1><Icon name={icons.network}/><span>"Patent Claim Tree"</span></h1>
    <input
      class="title"
      aria-label="Title of the application"
      placeholder="Untitled application"
      value={workspace.patent.title}
      on.change={workspace.change(:retitle(value.trim()))}
    />
    <IconButton label="Undo" disabled={not workspace.can_undo} on.click={commands.run(:undo)}>
      <Icon name={icons.undo_2}/>
    </IconButton>
    <IconButton label="Redo" disabled={not workspace.can_redo} on.click={commands.run(:redo)}>
      <Icon name={icons.redo_2}/>
    </IconButton>
    <button aria-label="Add document" on.click={commands.run(:add_document)}>
      <Icon name={icons.file_plus}/><span class="words">"Add document"</span>
    </button>
    <button class="primary" aria-label="Add claim" on.click={commands.run(:add_claim)}>
      <Icon name={icons.plus}/><span class="words">"Add claim"</span>
    </button>
  </header>
}

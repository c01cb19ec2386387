// The bar along the top of the page.
import icons { Icon }
import widgets/menus
import ./commands
import ./marks { IconButton }
import ./saved_field { SavedField }
import ./workspace

pub view Toolbar() {
  <header class="toolbar">
    <h1><Icon name={icons.network}/><span>"Patent Claim Tree"</span></h1>
    <SavedField
      class="title"
      label="Title of the application"
      placeholder="Untitled application"
      saved={workspace.patent.title}
      change_to={title => :retitle(title)}
    />
    <IconButton label="Undo" disabled={not workspace.can_undo} on.click={commands.run(:undo)}>
      <Icon name={icons.undo_2}/>
    </IconButton>
    <IconButton label="Redo" disabled={not workspace.can_redo} on.click={commands.run(:redo)}>
      <Icon name={icons.redo_2}/>
    </IconButton>
    <FileMenu/>
    <button
      aria-label="Add document"
      data-tip="Add document"
      data-tip-keys="D"
      on.click={commands.run(:add_document)}
    >
      <Icon name={icons.file_plus}/><span class="words">"Add document"</span>
    </button>
    <button
      class="primary"
      aria-label="Add claim"
      data-tip="Add claim"
      data-tip-keys="C"
      on.click={commands.run(:add_claim)}
    >
      <Icon name={icons.plus}/><span class="words">"Add claim"</span>
    </button>
  </header>
}

view FileMenu() {
  <menus.Menu class="ghost" aria-label="File">
    view label() {
      <Icon name={icons.folder}/><span class="words">"File"</span>
    }
    for command in commands.for_files key command.id {
      <menus.MenuItem on.click={commands.run(command.id)}>{command.label}</menus.MenuItem>
    }
  </menus.Menu>
}

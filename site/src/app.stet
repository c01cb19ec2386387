import extra/panes { Pane, Panes }
import widgets/shortcuts
import widgets/toasts
import widgets/tooltips
import ./commands
import ./dialogs { Dialogs }
import ./inspector { Inspector }
import ./stage { Stage }
import ./toolbar { Toolbar }
import ./workspace

const side_by_side = [
  Pane { label: "Claims", least: 320 },
  Pane { label: "Details", size: 370, least: 280, most: 640 },
]

const stacked = [
  Pane { label: "Claims", least: 120 },
  Pane { label: "Details", size: 290, least: 80 },
]

view Page() {
  var listener = shortcuts.Listener()

  <div
    class="app"
    on.keydown={if @listener.press(event, commands.for_keys) is some(id) { commands.run(id) }}
  >
    <Toolbar/>
    if workspace.is_unreadable {
      <p class="alert warning" role="alert">
        "The work saved in this browser couldn't be read, so this is the example."
      </p>
    }
    <main><Split/></main>
    <Dialogs/>
    <toasts.ToastList/>
    <tooltips.Tooltips/>
  </div>
}

// The details go beside the diagram, or under it on a phone.
view Split() {
  var is_narrow = false

  task follow_width {
    loop {
      @is_narrow = Window.matches_media("(max-width: 760px)")
      await Window.wait_for(["resize"])
    }
  }

  <Panes
    key={@is_narrow}
    panes={if @is_narrow { stacked } else { side_by_side }}
    is_stacked={@is_narrow}
  >
    view pane(index) {
      if index == 0 { <Stage/> } else { <Inspector/> }
    }
  </Panes>
}

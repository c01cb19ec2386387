import extra/panes { Pane, Panes }
import widgets/shortcuts
import widgets/toasts
import widgets/tooltips
import ./commands
import ./dialogs { Dialogs }
import ./inspector { Inspector }
import ./stage { Stage }
import ./toolbar { Toolbar }
import ./workspace

const side_by_side = [
  Pane { label: "Claims", least: 320 },
  Pane { label: "Details", size: 370, least: 280, most: 640 },
]

view Page() {
  var listener = shortcuts.Listener()

  <div
    class="app"
    on.keydown={if @listener.press(event, commands.for_keys) is some(id) { commands.run(id) }}
  >
    <Toolbar/>
    if workspace.is_unreadable {
      <p class="alert warning" role="alert">
        "The work saved in this browser couldn't be read, so this is the example."
      </p>
    }
    <main>
      <Panes panes={side_by_side}>
        view pane(index) {
          if index == 0 { <Stage/> } else { <Inspector/> }
        }
      </Panes>
    </main>
    <Dialogs/>
    <toasts.ToastList/>
    <tooltips.Tooltips/>
  </div>
}

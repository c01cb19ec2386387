import widgets/shortcuts
import widgets/toasts
import widgets/tooltips
import ./commands
import ./diagram { Diagram }
import ./toolbar { Toolbar }
import ./workspace

view Page() {
  var listener = shortcuts.Listener()

  <div
    class="app"
    on.keydown={if @listener.press(event, commands.all) is some(id) { commands.run(id) }}
  >
    <Toolbar/>
    if workspace.is_unreadable {
      <p class="alert warning" role="alert">
        "The work saved in this browser couldn't be read, so this is the example."
      </p>
    }
    <main><Diagram/></main>
    <toasts.ToastList/>
    <tooltips.Tooltips/>
  </div>
}

// A shop board for grain-matched wall panels. The rules are in rules/, the saved state is in
// shop.stet, and the parts of the page are in views/.
import widgets/shortcuts
import widgets/toasts
import widgets/tooltips
import ./shop
import ./views/board { Board }
import ./views/walls { Walls }
import ./screen
import ./views/repair_dialog { RepairDialog }
import ./views/run_dialog { RunDialog }
import ./views/drawing_dialog { DrawingDialog }
import ./views/top_bar { TopBar }

type Shortcut = undo | redo

const commands = [
  shortcuts.Command { id: Shortcut.undo, label: "Undo", keys: "mod+z" },
  shortcuts.Command { id: Shortcut.redo, label: "Redo", keys: "mod+shift+z" },
]

view Page() {
  var listener = shortcuts.Listener()

  fn press(key: KeyEvent) {
    match @listener.press(key, commands) else return {
      :undo => shop.step_back()
      :redo => shop.step_forward()
    }
  }

  <div on.keydown={press(event)}>
    <TopBar/>
    <main>
      if shop.is_unreadable {
        <p class="alert warning" role="alert">
          "The job that was saved here is damaged or breaks a shop rule, so this is the sample."
        </p>
      }
      if screen.wall_id is some(id) { <Walls id={id}/> }
      <Board/>
    </main>
    if screen.dialog is some(dialog) { <OpenDialog dialog={dialog}/> }
    <toasts.ToastList/>
    <tooltips.Tooltips/>
  </div>
}

view OpenDialog(dialog: screen.Dialog) {
  match dialog {
    :damage(place) => <RepairDialog id={place.wall} damaged={place.at}/>
    :run(id) => <RunDialog id={id}/>
    :drawing(id) => <DrawingDialog id={id}/>
    :gaps(id) => <RepairDialog id={id} damaged={none}/>
  }
}

// A shop board for grain-matched wall panels. The rules are in rules/, the saved state is in
// shop.stet, and the parts of the page are in views/.
import widgets/dialog
import widgets/shortcuts
import widgets/tabs
import widgets/toasts
import widgets/tooltips
import ./other_tab
import ./rules/job { may_follow }
import ./screen
import ./shop
import ./views/board { Board }
import ./views/corners { JoinDialog }
import ./views/drawing_dialog { DrawingDialog }
import ./views/flitch_dialog { FlitchDialog }
import ./views/flitches { Flitches }
import ./views/job_menu { OpenFileDialog, RenameDialog, UnreadableWarning }
import ./views/repair_dialog { RepairDialog }
import ./views/run_dialog { RunDialog }
import ./views/schedule { Schedule }
import ./views/top_bar { TopBar }
import ./views/walls { Walls }

// Whatever a handler does to the job keeps the rules about what may change.
claim before shop.keep(saved, changed) { may_follow(saved, changed) }

// Only Undo, Redo and opening another job can save without that, and the last has to ask first.
claim never uses Storage.set except [shop.change, shop.step_back, shop.step_forward, shop.switch_to]
claim before shop.switch_to(_) { dialog.confirm returned true }

// A corner's match is only given up after a yes.
claim before shop.part(_, _) { dialog.confirm returned true }

// Whatever saves has first looked for a newer job than the one that's shown.
claim before Storage.set(_, _, _) { other_tab.check_storage_or_warn returned true }

// A form or a question only saves once it has checked that what it was opened on is still there.
// The presses that are let off are on the sheet or the board, which show the job as it is now.
claim before shop.submit(_) { other_tab.check_stake_or_warn returned true }
claim before shop.switch_to(_) { other_tab.check_stake_or_warn returned true }

claim never uses shop.attempt except [
  shop.submit,
  shop.move,
  shop.move_all,
  shop.measure,
  shop.ease,
]

type Shortcut = undo | redo

const commands = [
  shortcuts.Command { id: Shortcut.undo, label: "Undo", keys: "mod+z" },
  shortcuts.Command { id: Shortcut.redo, label: "Redo", keys: "mod+shift+z" },
]

view Page() {
  var listener = shortcuts.Listener()

  fn press(key: KeyEvent) {
    match @listener.press(key, commands) else return {
      :undo => shop.step_back()
      :redo => shop.step_forward()
    }
  }

  <div on.keydown={press(event)}>
    <TopBar/>
    <main>
      if shop.is_unreadable { <UnreadableWarning/> }
      <tabs.Panel id="rooms" class="room">
        match screen.room {
          :shop => <ShopFloor/>
          :veneer => <Flitches/>
          :schedule => <Schedule/>
        }
      </tabs.Panel>
    </main>
    if screen.dialog is some(wanted) { <OpenDialog wanted={wanted}/> }
    <dialog.ConfirmDialog/>
    <toasts.ToastList/>
    <tooltips.Tooltips/>
  </div>
}

view ShopFloor() {
  if screen.wall_id is some(id) {
    <Walls id={id}/>
    <Board wall_id={id}/>
  } else {
    <div class="empty paper">
      <h2>"Start with a wall"</h2>
      <p>
        "Draw its panels, record its width on site, and give it a run of leaves. Cutting is held until you have."
      </p>
      <button class="primary" on.click={screen.open(:drawing(none))}>"Add a wall"</button>
    </div>
  }
}

view OpenDialog(wanted: screen.Dialog) {
  match wanted {
    :damage(place) => <RepairDialog id={place.wall} damaged={place}/>
    :gaps(id) => <RepairDialog id={id} damaged={none}/>
    :run(id) => <RunDialog id={id}/>
    :join(id) => <JoinDialog id={id}/>
    :drawing(id) => <DrawingDialog id={id}/>
    :flitch(id) => <FlitchDialog id={id}/>
    :rename => <RenameDialog/>
    :open_file => <OpenFileDialog/>
  }
}

import widgets/menus
import ../rules/panel { Place, Stage }
import ../screen
import ../shop
import ../words

// A button that lists what can be done with a panel now. `purpose` begins its spoken name.
pub view PanelMenu(place: Place, purpose: Str, children: view(), ...menus.Menu) {
  wall = shop.job.walls.get(place.wall) else return
  panel = wall.panels.get(place.at) else return

  <menus.Menu aria-label="{purpose} {words.mark(place)}" ...>
    view label() { children() }
    for stage in Stage.all {
      if stage == panel.stage or shop.job.hold(place.wall, place.at, stage) is not none { continue }
      <menus.MenuItem on.click={shop.move(place, stage)}>
        {move_label(panel.stage, stage)}
      </menus.MenuItem>
    }
    <menus.MenuItem disabled={panel.leaf is none} on.click={report_damage(place)}>
      "Report damage…"
    </menus.MenuItem>
  </menus.Menu>
}

fn move_label(from: Stage, to: Stage) -> Text {
  if Int(to) < Int(from) { return "Back to {to.label}" }
  if to == :finished { "Move the set to Finished" } else { "Move to {to.label}" }
}

fn report_damage(place: Place) {
  screen.choose_wall(place.wall)
  screen.open(:damage(place))
}

import icons { Icon }
import widgets/tabs
import ../screen { Room }
import ../shop
import ./job_menu { JobMenu }

pub view TopBar() {
  <header class="top-bar dark">
    <hgroup><p>"Matched Millwork Board"</p><h1>{shop.job.name}</h1></hgroup>
    <tabs.Tabs
      id="rooms"
      class="rooms"
      aria-label="Views"
      items={Room.all}
      selected={screen.room}
      on.select={screen.enter(value)}
    >
      view label(room) { {room.label} }
    </tabs.Tabs>
    <div class="tools">
      <button
        class="ghost icon"
        aria-label="Undo"
        data-tip="Undo"
        disabled={not shop.can_undo}
        on.click={shop.step_back()}
      >
        <Icon name={icons.undo_2}/>
      </button>
      <button
        class="ghost icon"
        aria-label="Redo"
        data-tip="Redo"
        disabled={not shop.can_redo}
        on.click={shop.step_forward()}
      >
        <Icon name={icons.redo_2}/>
      </button>
      <JobMenu/>
    </div>
  </header>
}

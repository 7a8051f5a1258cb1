// What can be done with the job as a whole.
import browser
import icons { Icon }
import json
import unicode
import uploads
import widgets/dialog
import widgets/menus
import widgets/toasts
import ../other_tab { check_stake_or_warn }
import ../rules/job { Job }
import ../sample
import ../screen
import ../shop

pub view JobMenu() {
  <menus.Menu class="ghost" aria-label="Job">
    view label() { "Job"<Icon name={icons.chevron_down}/> }
    <menus.MenuItem on.click={screen.open(:rename)}>"Rename…"</menus.MenuItem>
    <menus.MenuItem on.click={download()}>"Save to a file"</menus.MenuItem>
    <menus.MenuItem on.click={screen.open(:open_file)}>"Open a file…"</menus.MenuItem>
    <menus.MenuItem on.click={switch_to(Job("New job"))}>"Start an empty job"</menus.MenuItem>
    <menus.MenuItem on.click={switch_to(sample.lobby())}>"Open the sample lobby"</menus.MenuItem>
  </menus.Menu>
}

fn download() {
  Files.download(File([json.encode(shop.job)], "{shop.job.name}.json"))
}

pub view UnreadableWarning() {
  <div class="alert warning row" role="alert">
    <span>
      "The job that was saved here is damaged or breaks a shop rule, so this is the sample. "
      "The next change replaces it. A file of it can be mended, and then opened from the Job menu."
    </span>
    <button on.click={download_unreadable()}>"Save it as a file"</button>
  </div>
}

fn download_unreadable() {
  stored = shop.unreadable_text() else return
  Files.download(File([stored], "unreadable-job.json"))
}

action switch_to(other: Job) {
  skip if running

  opened_on = copy shop.current
  is_sure = await dialog.confirm(
    "Replace {shop.job.name}?",
    detail: "This browser holds one job at a time. To keep this one, save it to a file first.",
    accept: "Replace",
    is_destructive: true,
  )
  if is_sure and check_stake_or_warn(opened_on, other_tab.whole_job) {
    shop.switch_to(other)
    screen.choose_wall(0)
  }
}

// This is strict, or any JSON that had a name in it would open as an empty job. A mended job's file
// has the form that it was stored in.
fn read_job(contents: Str) -> Job? {
  json.decode_strict<Job>(contents) catch _ {
    (json.decode_strict<shop.Saved>(contents) catch _ { return none }).job
  }
}

expect read_job(`{"name":"left-pad","version":"1.3.0"}`) is none
expect read_job(`{"job":{"name":"build","steps":[]}}`) is none
expect read_job(json.encode(Job("Empty"))) == Job("Empty")

action open_file(file: File) {
  skip if running

  text = await Files.read_text(file)
  if text is some(contents) and read_job(contents) is some(opened) {
    screen.close()
    switch_to(opened)
  } else {
    toasts.show(
      "That isn't a saved job, or it breaks a shop rule. Nothing was changed.",
      kind: :error,
    )
  }
}

pub view OpenFileDialog() {
  <dialog.Dialog aria-label="Open a job" on.close={screen.close()}>
    <h2>"Open a job"</h2>
    <uploads.DropZone class="empty" on.files={open_file(value.first() else return)}>
      <p>"Drop a file that was saved from this page."</p>
      <uploads.FileButton
        accept=".json"
        multiple={false}
        on.files={open_file(value.first() else return)}
      >
        "Choose a file"
      </uploads.FileButton>
    </uploads.DropZone>
    <footer><button class="ghost" on.click={screen.close()}>"Cancel"</button></footer>
  </dialog.Dialog>
}

pub view RenameDialog() {
  var opened_on = shop.current
  var name = shop.job.name

  fn save() {
    if not check_stake_or_warn(@opened_on, job => job.name) { return }
    if shop.rename(unicode.trim(@name)) { screen.close() }
  }

  <dialog.Dialog aria-label="Rename the job" on.close={screen.close()}>
    <h2>"Rename the job"</h2>
    <form on.submit={save()}>
      <label>"Name" <input required pattern=`.*\S.*` value={edit @name}/></label>
      <footer>
        <button type="button" class="ghost" on.click={screen.close()}>"Cancel"</button>
        <button class="primary">"Save"</button>
      </footer>
    </form>
  </dialog.Dialog>
}

// The job that's open, which is saved in the browser after every change.
import json { Json }
import storage
import extra/undo
import widgets/dialog
import widgets/toasts
import ./other_tab { check_stake_or_warn, check_storage_or_warn }
import ./rules/drawing { Drawing }
import ./rules/easing { Easing }
import ./rules/flitch { Flitch }
import ./rules/job { Job }
import ./rules/panel { Leaf, Length, Place, Stage }
import ./rules/progress
import ./rules/refusal { Refusal }
import ./rules/repair { Repair }
import ./rules/run { Run }
import ./sample
import ./words

const storage_key = "millwork"

// `opening` is drawn anew whenever a job is opened, since it may look just like the one before.
pub data Saved is Json { job: Job, opening: Int = 0 }

// `just_cut` has the panels that were cut by the step that led to this job. Comparing two versions
// wouldn't tell, since a job that's opened comes with its panels already cut.
data Version { saved: Saved, just_cut: List<Place> }

var history = undo.History<Version>.new(max_steps: 100)
var just_cut = List<Place>()

// Earlier builds saved here. Their job stands in until the first change, and is never written.
live earlier = storage.slot(storage_key, Saved { job: sample.lobby() })

// Only :unsent keeps the last minute's work when a browser is killed.
live store =
  storage.slot(storage_key, @earlier.value, area: :unsent, on.outside_change: forget_steps())

pub live current = @store.value
pub live job = @current.job
pub live cards = progress.cards(@job)
pub live can_undo = @history.can_undo()
pub live can_redo = @history.can_redo()
pub live is_unreadable = @store.is_unreadable or (@store.found is none and @earlier.is_unreadable)

// The job that can't be read, exactly as it's stored. It's none once a change has replaced it.
pub fn unreadable_text() -> Text? {
  if not check_storage_or_warn() or not @is_unreadable { return none }
  Storage.get(if @store.is_unreadable { :unsent } else { :local }, storage_key)
}

// Makes a change as one step of Undo. If any part of it is refused, none of it is kept.
fn change(make: pure fn(edit Job) fails Refusal) {
  before = @store.change(saved => {
    var changed = copy saved.job
    make(edit changed)
    Saved { job: keep(edit saved.job, changed), opening: saved.opening }
  })

  remember(before, progress.newly_cut(before.job, @job))
}

// Returns the job that was there. A claim in app.stet compares the two, for every change.
fn keep(edit saved: Job, take changed: Job) -> Job { replace(edit saved, changed) }

fn remember(take before: Saved, take cut: List<Place>) {
  if before.job == @job { return }
  @history.record(Version { saved: before, just_cut: @just_cut })
  @just_cut = cut
}

fn forget_steps() {
  @history.clear()
  @just_cut.clear()
}

pub fn reread() { @store.read_again() }

// Returns whether the change was made. If it wasn't, the person is told why.
fn attempt(make: pure fn(edit Job) fails Refusal) -> ignorable Bool {
  if not check_storage_or_warn() { return false }
  change(make) catch refusal {
    toasts.show(words.explain(refusal), kind: :warning)
    return false
  }

  true
}

pub action step_back() {
  skip if running

  if not check_storage_or_warn() { return }
  if not @just_cut.is_empty() {
    opened_on = copy @current
    marks = words.marks(@just_cut)
    is_sure = await dialog.confirm(
      "Undo the cutting of {marks}?",
      detail: "That puts {words.panels(@just_cut.size)} back on the cut list, to be cut again.",
      accept: "Undo the cut",
      is_destructive: true,
    )
    if not (is_sure and check_storage_or_warn()) { return }
    if not check_stake_or_warn(opened_on, other_tab.whole_job) { return }
  }

  var version = Version { saved: @current, just_cut: @just_cut }
  if @history.undo(edit version) { restore(version) }
}

pub fn step_forward() {
  if not check_storage_or_warn() { return }
  var version = Version { saved: @current, just_cut: @just_cut }
  if @history.redo(edit version) { restore(version) }
}

fn restore(version: Version) {
  @store.set(version.saved)
  @just_cut = version.just_cut
}

pub fn move(place: Place, to: Stage) { attempt(it => it.move(place.wall, place.at, to)) }

pub fn move_all(id: Int, positions: [Int], to: Stage) {
  attempt(it => progress.move_all(edit it, id, positions, to))
}

pub fn measure(id: Int, width: Length) { attempt(it => it.measure(id, width)) }

pub fn ease(id: Int, way: Easing) { attempt(it => easing.ease(edit it, id, way)) }

// Makes the change that a form or a question asks for. other_tab.stet says how to do that safely.
fn submit(make: pure fn(edit Job) fails Refusal) -> ignorable Bool { attempt(make) }

pub fn make_repair(id: Int, plan: Repair) -> Bool { submit(it => plan.apply(edit it, id)) }

pub fn scrap(place: Place) -> Bool { submit(it => it.scrap(place.wall, place.at)) }

pub fn assign(id: Int, chosen: Run) -> Bool { submit(it => chosen.assign(edit it, id)) }

pub fn release(id: Int) -> Bool { submit(it => run.release(edit it, id)) }

// Revises the wall that has this id, or adds one if there's none.
pub fn draw(id: Int?, name: Str, wanted: Drawing) -> Bool {
  key = id else return submit(it => _ = it.add_wall(name, wanted))
  submit(it => it.redraw(key, name, wanted))
}

pub fn remove_wall(id: Int) -> Bool { submit(it => it.remove_wall(id)) }

pub fn join(left: Int, right: Int) -> Bool { submit(it => it.join(left, right)) }

pub fn part(left: Int, right: Int) { submit(it => it.part(left, right)) }

// Revises the flitch that has this id, or adds one if there's none.
pub fn save_flitch(id: Int?, details: Flitch) -> Bool {
  key = id else return submit(it => _ = it.add_flitch(details))
  submit(it => it.revise_flitch(key, details))
}

pub fn remove_flitch(id: Int) -> Bool { submit(it => it.revise_flitch(id, none)) }

pub fn discard(leaf: Leaf) { submit(it => it.discard(leaf)) }

pub fn rename(name: Str) -> Bool { submit(it => it.rename(name)) }

// This isn't a change to the job but another in its place, so no rule compares the two.
pub fn switch_to(other: Job) {
  if not check_storage_or_warn() { return }
  opened = Saved { job: other, opening: Random.below(1 << 48) }
  remember(@store.change(saved => replace(edit saved, opened)), [])
}

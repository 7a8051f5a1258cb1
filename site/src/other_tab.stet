// Keeps this tab from saving over what another has done. Each check here returns whether it's safe
// to go on, and has shown a warning if it isn't.
//
// A press on the sheet or the board needs nothing, since shop.stet checks storage before any save.
// But a form or a question can be left open while the job changes under it. To make a new one safe:
//
// 1. As it opens, keep `shop.current` in a variable named `opened_on`.
// 2. Decide its stake, which is the part of the job that it would overwrite or has asked about.
// 3. Save by way of `submit` in shop.stet, and only once `check_stake_or_warn` has returned true.
//    The claims in app.stet aren't proved until you do.
// 4. Add its presses to the lists in views/other_tab.tests, since no claim checks the stake itself.
//
// A field that's always on the page has no moment at which it opens. Put `shop.current.opening` in
// its key, and what was typed for one job is cleared when another opens.
import widgets/toasts
import ./rules/job { Job }
import ./rules/wall { Wall }
import ./shop { Saved }

// Rereads storage, since a tab that's frozen or busy may not have heard of a newer job. If there is
// one, the page now shows it, and the press that was meant for the old one goes no further.
pub fn check_storage_or_warn() -> Bool {
  shown = copy shop.current
  shop.reread()
  compare_or_warn(shown, shop.current)
}

// Checks that no other job has been opened since, and that `stake` is as it was.
pub fn check_stake_or_warn<T: Equal>(opened_on: Saved, stake: fn(Job) -> T) -> Bool {
  compare_or_warn(
    (opened_on.opening, stake(opened_on.job)),
    (shop.current.opening, stake(shop.job)),
  )
}

// The stake of a form that could undo any work on a wall's set.
pub fn whole_set(job: Job, id: Int) -> List<(Int, Wall)> {
  job.set_of(id).map(member => (member, job.walls[member]))
}

// The stake of a question that puts another job in this one's place.
pub fn whole_job(job: Job) -> Job { job }

// The stake of a form that undoes no work. It's only refused if another job has been opened.
pub fn nothing(_: Job) {}

fn compare_or_warn<T: Equal>(seen: T, now: T) -> Bool {
  if seen == now { return true }
  toasts.show(
    "Nothing was saved, since that has changed in another tab. Close any form, and start again.",
    kind: :warning,
  )
  false
}

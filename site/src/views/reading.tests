// Ways for the page tests to set the page up and read it back.
import json
import test_tabs { BrowserTab, css, open_tab, role }
import ../rules/job { Job }
import ../rules/panel { Leaf, Stage }
import ../rules/progress
import ../rules/repair
import ../rules/run { Run }
import ../sample

// The page takes this for another tab's save.
pub fn store(tab: BrowserTab, job: Job) {
  tab.store(:unsent, "millwork", "\{\"job\":{json.encode(job)}}")
}

pub fn open_job(job: Job) -> BrowserTab {
  tab = open_tab("/")
  store(tab, job)
  tab
}

// The sample, with Lounge's run carried on to Mail alcove, which has leaves 9 to 12 of O-88.
pub fn with_corner_laid() -> Job {
  var job = sample.lobby()
  job.join(2, 3)
  (repair.for_gaps(job, 2) else panic("O-88 has room")).apply(edit job, 2)
  job
}

// The sample, with Mail alcove on four leaves of W-214.
pub fn with_d_from(number: Int) -> Job {
  var job = sample.lobby()
  Run { first: Leaf { flitch: 0, number } }.assign(edit job, 3)
  job
}

// The job, with Mail alcove approved, measured and confirmed.
pub fn with_d_cleared(take job: Job) -> Job {
  job.measure(3, 2618)
  for stage in [Stage.approved, :measured] { progress.move_all(edit job, 3, [0, 1, 2, 3], stage) }
  job
}

pub fn join(tab: BrowserTab, left: Str, right: Str) {
  open_wall(tab, left)
  tab.click("Join its right end…")
  tab.type("Wall on its right", right)
  tab.click("Join")
}

// The marks of the cards in one column.
pub fn column(tab: BrowserTab, stage: Stage) -> Text {
  tab.texts(css("#stage-{stage.name} .panel-card strong")).join(" ")
}

pub fn open_wall(tab: BrowserTab, title: Str) { tab.click(css(".caption strong", text: title)) }

pub fn text(tab: BrowserTab, selector: Str) -> Text { tab.texts(css(selector)).join(" | ") }

pub fn report_damage(tab: BrowserTab, mark: Str) {
  tab.click("More for {mark}")
  tab.click("Report damage…")
}

// Downloads the cut list for its marks, and comes back to the shop.
pub fn marks_to_cut(tab: BrowserTab) -> Text {
  tab.click(role(:tab, "Schedule"))
  tab.click("Download cut list")
  tab.click(role(:tab, "Shop"))
  sheet = tab.downloads().last()?.text() else panic("it was just downloaded")
  sheet.lines()[1..].map(row => row.cut(',').0).join(" ")
}

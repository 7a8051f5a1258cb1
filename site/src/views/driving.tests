// Ways for the page tests to give the page a job, and to press its controls.
import json
import test_tabs { BrowserTab, css, open_tab }
import ../rules/job { Job }
import ../shop { Saved }

// The page takes this for another tab's save. A tab doesn't hear of one for a moment, or for as
// long as it's frozen.
pub fn store(tab: BrowserTab, job: Job, is_heard: Bool = true) {
  tab.store(:unsent, "millwork", json.encode(Saved { job }), is_heard: is_heard)
}

pub fn open_job(job: Job) -> BrowserTab {
  tab = open_tab("/")
  store(tab, job)
  tab
}

pub fn open_wall(tab: BrowserTab, title: Str) { tab.click(css(".caption strong", text: title)) }

// Presses each label of "A > B" in turn.
pub fn press_all(tab: BrowserTab, presses: Str) { press(tab, press_all_but_last(tab, presses)) }

// Returns the last label, for the test to press when it's ready.
pub fn press_all_but_last(tab: BrowserTab, presses: Str) -> Text {
  labels = presses.split_text(" > ").list()
  for label in labels[..labels.size - 1] { press(tab, label) }
  labels[labels.size - 1]
}

// A label such as "C · Lounge" opens that wall.
fn press(tab: BrowserTab, label: Str) {
  if label.contains(" · ") { open_wall(tab, label) } else { tab.click(label) }
}

pub fn join(tab: BrowserTab, left: Str, right: Str) {
  open_wall(tab, left)
  tab.click("Join its right end…")
  tab.type("Wall on its right", right)
  tab.click("Join")
}

pub fn report_damage(tab: BrowserTab, mark: Str) {
  tab.click("More for {mark}")
  tab.click("Report damage…")
}

// Stops before the question, which a file that's refused never gets to.
pub fn drop_file(tab: BrowserTab, contents: Str) {
  press_all(tab, "Job > Open a file…")
  tab.add_file("job.json", "application/json", contents.bytes)
  tab.drop_files(css(".drop-zone"), ["job.json"])
}

pub fn open_file(tab: BrowserTab, contents: Str) {
  drop_file(tab, contents)
  tab.click("Replace")
}

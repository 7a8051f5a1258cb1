// Forms that are left open while another tab changes the job, or replaces it.
import json
import test_tabs { BrowserTab, css, open_tab }
import ../rules/job { Job }
import ../rules/panel { Leaf }
import ../rules/run { Run }
import ../sample
import ../shop
import ./reading { column, open_wall, report_damage, store, text, with_d_cleared, with_d_from }

with test_tabs

fn stored(tab: BrowserTab) -> Job? {
  json.try_decode<shop.Saved>(tab.stored(:unsent, "millwork") else "")?.job
}

fn has_refused(tab: BrowserTab) -> Bool { text(tab, ".toast").contains("another tab") }

fn open_file(tab: BrowserTab, job: Job) {
  for label in ["Job", "Open a file…"] { tab.click(label) }
  tab.add_file("job.json", "application/json", json.encode(job).bytes)
  tab.drop_files(css(".drop-zone"), ["job.json"])
  tab.click("Replace")
}

test "a run, a release or a removal keeps what another tab did to that wall, and ignores the rest" {
  set_time_limit(180s)
  (wall, form, button) = each(
    ("D · Mail alcove", "Assign leaves…", "Assign"),
    ("D · Mail alcove", "Edit drawing", "Remove wall"),
    ("B · Elevator hall", "Change leaves…", "Release its leaves"),
  )
  tab = open_tab("/")
  open_wall(tab, wall)
  tab.click(form)

  var other = sample.lobby()
  is_overtaken = each(true, false)
  if not is_overtaken {
    other.move(2, 4, :cut)
  } else if wall.starts_with("D") {
    other = with_d_cleared(with_d_from(21))
  } else {
    Run { first: Leaf { flitch: 0, number: 22 } }.assign(edit other, 1)
  }

  store(tab, other)
  tab.click(button)
  expect (stored(tab) == other) == is_overtaken and has_refused(tab) == is_overtaken
  expect column(tab, :cut).contains("C5") == not is_overtaken
}

test "a damage report scraps nothing in a job that another tab has opened since" {
  set_time_limit(180s)
  var other = sample.lobby()
  other.rename("Other")
  other.redraw(0, "Boardroom", other.walls[0].drawing())
  (office, floor) = (open_tab("/"), open_tab("/"))
  report_damage(office, "A6")
  open_file(floor, other)
  office.click(each("Go ahead", "Scrap it and decide later"))
  expect stored(floor) == other and has_refused(office)
  expect column(floor, :installed) == "A1 A2 A3 A4" and column(floor, :finished) == "A5 A6 A7 A8"
}

// Presses, and forms that are left open, while another tab changes the job or replaces it.
import json
import test_tabs { BrowserTab, css, open_tab }
import ../rules/drawing { Drawing }
import ../rules/flitch { Flitch }
import ../rules/job { Job }
import ../rules/panel { Leaf }
import ../rules/progress
import ../rules/repair
import ../rules/run { Run }
import ../sample
import ./driving {
  join, open_file, open_job, open_wall, press_all, press_all_but_last, report_damage, store,
}
import ./jobs { with_corner_laid, with_d_cleared, with_d_from }
import ./reading { column, stored_job, text }

with test_tabs

fn has_refused(tab: BrowserTab) -> Bool { text(tab, ".toast").contains("another tab") }

test "two tabs share the job, and neither can undo the other's work" {
  (office, floor) = (open_tab("/"), open_tab("/"))
  office.click("Approve D1")
  floor.click("Cut C5")
  expect column(floor, :drawn) == "D2 D3 D4" and column(office, :measured) == "C6 C7"
  expect office.is_disabled("Undo")
}

test "no press changes a job that the page hasn't shown" {
  set_time_limit(120s)
  presses = each(
    "Approve D3",
    "Cut C6",
    "Install 4 panels",
    "Undo",
    "Undo > Redo",
    "More for A8 > Report damage… > Go ahead",
    "Veneer > W-214 leaf 7, spare > Discard it",
    "Veneer > Edit C-31 > Remove flitch",
    "Job > Start an empty job > Replace",
  )
  tab = open_tab("/")
  tab.click("Approve D1")
  button = press_all_but_last(tab, presses)

  var other = sample.lobby()
  other.measure(3, 2618)
  store(tab, other, is_heard: false)
  tab.click(button)
  expect stored_job(tab) == other
  expect has_refused(tab)
}

test "Undo doesn't erase a cut that this tab hasn't heard of" {
  tab = open_tab("/")
  tab.click("Approve D1")
  var other = sample.lobby()
  other.move(2, 4, :cut)
  store(tab, other, is_heard: false)
  tab.press("ctrl+z")
  expect column(tab, :measured) == "C6 C7" and tab.is_disabled("Undo")
}

test "a yes to Undo doesn't erase what another tab saved while it was asking" {
  set_time_limit(120s)
  tab = open_tab("/")
  tab.click("Cut C5")
  tab.click("Undo")
  var other = sample.lobby()
  progress.move_all(edit other, 2, [4, 5], :cut)
  store(tab, other, is_heard: each(true, false))
  tab.click("Undo the cut")
  expect column(tab, :measured) == "C7" and has_refused(tab)
  tab.press("ctrl+z")
  expect tab.count(css("dialog")) == 0
}

test "an open plan follows what's cut in another tab" {
  set_time_limit(120s)
  (office, floor) = (open_tab("/"), open_tab("/"))
  report_damage(office, "C4")
  floor.click("Cut C5")
  expect text(office, ".outcome h3") == "C5 must go back and be remade too"
}

test "a dialog about a set outlasts another tab's parting it, or removing its walls" {
  set_time_limit(180s)
  var job = with_d_from(21)
  job.join(1, 3)
  tab = open_job(job)
  open_wall(tab, "D · Mail alcove")
  presses = each("Change leaves…", "More for D1 > Report damage…", "Join its right end…")
  press_all(tab, presses)
  is_preview = presses != "Join its right end…"
  expect tab.count(css("dialog .face")) == if is_preview { 9 } else { 0 }
  job.part(1, 3)
  job.remove_wall(1)
  store(tab, job)
  expect tab.count(css("dialog .face")) == if is_preview { 4 } else { 0 }
  store(tab, Job("Empty"))
  expect tab.count(css("dialog .face")) == 0 and text(tab, "h1") == "Empty"
}

test "two tabs can't join one end twice, or part a corner that has changed" {
  set_time_limit(180s)
  (office, floor) = (open_tab("/"), open_tab("/"))
  open_wall(office, "B · Elevator hall")
  office.click("Join its right end…")
  expect not office.is_disabled("Join")
  join(floor, "C · Lounge", "D · Mail alcove")
  expect office.is_disabled("Join")

  floor.click("Part C from D")
  var other = with_corner_laid()
  other.redraw(3, "Stair", other.walls[3].drawing())
  store(floor, other)
  floor.click("Part the corner")
  expect has_refused(floor)
  expect text(floor, ".meets") == "Right end meets D · Stair"
}

test "a form or a question acts only if what it was opened on hasn't changed" {
  set_time_limit(120s)
  presses = each(
    "Edit drawing > Save",
    "Edit drawing > Remove wall",
    "Veneer > Edit C-31 > Save",
    "Veneer > Edit C-31 > Remove flitch",
    "Veneer > C-31 leaf 7, spare > Discard it",
    "Job > Rename… > Save",
    "Job > Start an empty job > Replace",
  )
  tab = open_tab("/")
  open_wall(tab, "D · Mail alcove")
  button = press_all_but_last(tab, presses)

  // A card that moves meanwhile is no reason to refuse, unless the press would throw it away.
  var other = sample.lobby()
  other.move(3, 0, :approved)
  is_revised = each(true, false)
  is_overtaken = is_revised or button is "Remove wall" | "Replace"
  if is_revised {
    other.rename("Pier 9")
    other.redraw(3, "Stair", Drawing { widths: [900] })
    other.revise_flitch(2, Flitch { name: "M-5", leaf_count: 40, max_skip: 1 })
  }

  store(tab, other)
  tab.click(button)
  if is_overtaken { expect stored_job(tab) == other }

  expect has_refused(tab) == is_overtaken
}

test "a run, a release or a removal keeps what another tab did to that wall, and ignores the rest" {
  set_time_limit(180s)
  (wall, form, button) = each(
    ("D · Mail alcove", "Assign leaves…", "Assign"),
    ("D · Mail alcove", "Edit drawing", "Remove wall"),
    ("B · Elevator hall", "Change leaves…", "Release its leaves"),
  )
  tab = open_tab("/")
  open_wall(tab, wall)
  tab.click(form)

  var other = sample.lobby()
  is_overtaken = each(true, false)
  if not is_overtaken {
    other.move(2, 4, :cut)
  } else if wall.starts_with("D") {
    other = with_d_cleared(with_d_from(21))
  } else {
    Run { first: Leaf { flitch: 0, number: 22 } }.assign(edit other, 1)
  }

  store(tab, other)
  tab.click(button)
  expect (stored_job(tab) == other) == is_overtaken and has_refused(tab) == is_overtaken
  expect column(tab, :cut).contains("C5") == not is_overtaken
}

test "two tabs can't both write off the same damage" {
  set_time_limit(120s)
  (office, floor) = (open_tab("/"), open_tab("/"))
  report_damage(office, "C1")
  report_damage(floor, "C1")
  floor.click("Go ahead")
  expect text(office, ".outcome h3") == "" and has_refused(office)
  expect text(floor, ".toast") == ""
}

test "damage that another tab has dealt with doesn't scrap its replacement" {
  tab = open_tab("/")
  report_damage(tab, "A8")
  var other = sample.lobby()
  (repair.for_damage(other, 0, 7) else panic("A8 has a spare")).apply(edit other, 0)
  other.move(0, 7, :cut)
  store(tab, other, is_heard: false)
  tab.click("Scrap it and decide later")
  expect text(tab, "[data-fate=spent] .ordinal") == "11"
}

test "a damage report scraps nothing in a job that another tab has opened since" {
  set_time_limit(180s)
  var other = sample.lobby()
  other.rename("Other")
  other.redraw(0, "Boardroom", other.walls[0].drawing())
  (office, floor) = (open_tab("/"), open_tab("/"))
  report_damage(office, "A6")
  open_file(floor, json.encode(other))
  office.click(each("Go ahead", "Scrap it and decide later"))
  expect stored_job(floor) == other and has_refused(office)
  expect column(floor, :installed) == "A1 A2 A3 A4" and column(floor, :finished) == "A5 A6 A7 A8"
}

// Mail alcove has leaves 21 to 23 and a gap, and is joined to Stair, so that every form can open.
fn busy_job() -> Job {
  var job = with_d_from(21)
  job.scrap(3, 3)
  job.join(3, job.add_wall("Stair", Drawing { widths: [600] }))
  job
}

// Makes all these presses but the last, on Mail alcove's sheet, and returns the last.
fn leave_open(tab: BrowserTab, job: Job, presses: Str) -> Text {
  store(tab, job)
  tab.reload()
  open_wall(tab, "D · Mail alcove")
  press_all_but_last(tab, presses)
}

const forms_for_a_set: List<Text> = [
  "Change leaves… > Assign",
  "Change leaves… > Release its leaves",
  "Complete the run… > Go ahead",
  "More for D1 > Report damage… > Go ahead",
  "More for D1 > Report damage… > Scrap it and decide later",
  "Edit drawing > Remove wall",
]

table Work    | is_on_the_set: Bool {
  approval    | true
  measurement | true
  wall_name   | true
  last_leaf   | true
  corner      | true
  other_wall  | true
  other_cut   | false
  other_run   | false
  job_name    | false
}

fn Work.do(self, edit job: Job) {
  match self {
    :approval => job.move(3, 1, :approved)
    :measurement => job.measure(3, 2618)
    :wall_name => job.redraw(3, "Post room", job.walls[3].drawing())
    :last_leaf => job.scrap(3, 2)
    :corner => job.join(1, 3)
    :other_wall => {
      if job.joins.right_of(3) is none { job.join(3, 4) }
      job.move(4, 0, :approved)
    }
    :other_cut => job.move(2, 4, :cut)
    :other_run => Run { first: Leaf { flitch: 0, number: 12 } }.assign(edit job, 1)
    :job_name => job.rename("Pier 9")
  }
}

test "a form that acts on a set refuses after any work on that set, and after no other" {
  set_time_limit(300s)
  presses = each(forms_for_a_set)
  var start = busy_job()
  if presses.ends_with("Remove wall") { start.part(3, 4) }
  tab = open_tab("/")
  for work in Work.all {
    button = leave_open(tab, start, presses)
    var other = copy start
    work.do(edit other)
    store(tab, other)
    tab.click(button)
    expect (work, stored_job(tab) == other) == (work, work.is_on_the_set)
    expect has_refused(tab) == work.is_on_the_set
  }
}

const other_forms: List<Text> = [
  "Edit drawing > Save",
  "Part D from E > Part the corner",
  "B · Elevator hall > Join its right end… > Join",
  "Veneer > Edit C-31 > Save",
  "Veneer > Edit C-31 > Remove flitch",
  "Veneer > C-31 leaf 7, spare > Discard it",
  "Job > Rename… > Save",
  "Job > Start an empty job > Replace",
]

test "no form acts on a job that another tab has opened since, however like the last it is" {
  set_time_limit(180s)
  (office, floor) = (open_tab("/"), open_tab("/"))
  button = leave_open(office, busy_job(), each(forms_for_a_set + other_forms))
  open_file(floor, json.encode(busy_job()))
  office.click(button)
  expect stored_job(office) == busy_job() and has_refused(office)
}

test "Undo in another tab counts as opening a job just if it brings back the one before" {
  set_time_limit(180s)
  (office, floor) = (open_tab("/"), open_tab("/"))
  open_file(floor, json.encode(with_d_from(21)))
  is_same_job = each(true, false)
  if is_same_job { floor.click("Approve D1") }
  report_damage(office, "A4")
  floor.click("Undo")
  office.click("Go ahead")
  expect column(floor, :measured).contains("A4") == is_same_job
  expect has_refused(office) == not is_same_job
}

test "a form that was left open doesn't put back widths that another tab has redrawn" {
  (office, floor) = (open_tab("/"), open_tab("/"))
  for tab in [office, floor] { open_wall(tab, "B · Elevator hall") }
  office.click("Edit drawing")
  floor.click("Redraw the ends")
  floor.click("Approve 2 drawings")
  office.type("Name", "Lifts")
  office.press("enter")
  expect text(floor, ".widths span") == "741 | 750 | 750 | 750 | 741"
  expect column(floor, :approved) == "B1 B2 B3 B4 B5"
  expect office.value("Name") == "Lifts"
}

test "a drawing isn't saved over an approval or a leaf that another tab has given since" {
  set_time_limit(180s)
  var approved = sample.lobby()
  approved.move(3, 0, :approved)
  (other, widths, is_lost) = each(
    (approved, "640 + 3 x 650", true),
    (approved, "3 x 650 + 640", false),
    (with_d_from(21), "3 x 650", true),
    (with_d_from(21), "4 x 640", false),
  )
  tab = open_tab("/")
  button = leave_open(tab, sample.lobby(), "Edit drawing > Save")
  tab.type(css("#widths"), widths)
  store(tab, other)
  tab.click(button)
  expect (stored_job(tab) == other) == is_lost and has_refused(tab) == is_lost
}

test "a flitch isn't removed once another tab has found a flaw in it" {
  set_time_limit(120s)
  tab = open_tab("/")
  button = leave_open(tab, sample.lobby(), "Veneer > Edit C-31 > Remove flitch")
  var other = sample.lobby()
  other.discard(Leaf { flitch: 2, number: 7 })
  store(tab, other)
  tab.click(button)
  expect stored_job(tab) == other and has_refused(tab)
}

test "a corner isn't parted if that would now turn over panels that its question didn't name" {
  set_time_limit(120s)
  var job = with_d_from(21)
  job.join(1, 3)
  tab = open_tab("/")
  button = leave_open(tab, job, "Part B from D > Part the corner")
  store(tab, with_d_cleared(job))
  tab.click(button)
  expect stored_job(tab) == with_d_cleared(job) and has_refused(tab)
}

test "a width that was typed for one job isn't recorded in the next" {
  set_time_limit(120s)
  (office, floor) = (open_tab("/"), open_tab("/"))
  office.type("Measured width (mm)", "6400")
  open_file(floor, json.encode(with_d_from(21)))
  office.click("Record")
  expect stored_job(office) == with_d_from(21)
}

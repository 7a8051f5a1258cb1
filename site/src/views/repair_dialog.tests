import test_tabs { BrowserTab, css, open_tab }
import ../rules/helpers
import ../rules/panel { Leaf, Stage }
import ../rules/progress
import ../rules/run { Run }
import ../sample
import ./driving { open_job, open_wall, report_damage }
import ./jobs { with_corner_laid }
import ./reading { column, text }

with test_tabs

// Wall A has leaves 3 to 6 and 8 to 11, and wall B has 16 to 20. Three may be skipped.

test "a spare replaces an installed panel, and the set goes back to be finished with it" {
  tab = open_tab("/")
  expect text(tab, ".cover") == "There's a spare near enough for A1, A4, A5 or A8."
  tab.click("Panel A4")
  tab.click("Report damage…")
  expect text(tab, ".outcome h3") == "A spare leaf will do"
  expect text(tab, ".recall").contains("The rest of the set returns to Cut")
  expect text(tab, ".changes li") == "A4 leaf 6 → 7"
  tab.click("Go ahead")
  expect column(tab, :measured) == "A4 C5 C6 C7"
  expect column(tab, :cut) == "A1 A2 A3 A5 A6 A7 A8 C1 C2 C3 C4"
  expect text(tab, "[data-fate=spent] .ordinal") == "6"
  expect text(tab, ".cover") == "There's a spare near enough for A1 or A8."
}

test "with no spare between them, neighbors are remade" {
  tab = open_tab("/")
  report_damage(tab, "A6")
  expect text(tab, ".outcome h3") == "A7 and A8 must go back and be remade too"
  expect text(tab, ".changes li") == "A6 leaf 9 → 12 | A7 leaf 10 → 13 | A8 leaf 11 → 14"
  expect text(tab, ".flag") == "Damaged | Remake | Remake"
  tab.click("Go ahead")
  expect column(tab, :measured) == "A6 A7 A8 C5 C6 C7"
  expect text(tab, ".tally li") == "14 spare | 8 reserved | 5 cut | 3 spent"
}

test "uncut neighbors only change leaves, and looking costs nothing" {
  tab = open_tab("/")
  report_damage(tab, "C4")
  expect text(tab, ".outcome h3")
    == "No neighbor is lost, since C5, C6 and C7 can still change leaves"
  expect text(tab, ".recall") == ""
  tab.press("escape")
  expect text(tab, ".outcome h3") == "" and tab.is_disabled("Undo")
}

test "a panel can be scrapped now and given a leaf later" {
  tab = open_tab("/")
  report_damage(tab, "C1")
  tab.click("Scrap it and decide later")
  expect text(tab, "#stage-measured .hold")
    == "Needs a leaf | Gap in the run | Gap in the run | Gap in the run"
  expect text(tab, ".cover") == "The run is short of 1 leaf."
  tab.click("Complete the run…")
  expect text(tab, ".changes li") == "C1 no leaf → 1"
  tab.click("Go ahead")
  expect tab.is_visible("Cut C1")
}

test "a panel's menu has only the moves that are allowed" {
  tab = open_tab("/")
  tab.click("More for B2")
  expect text(tab, "[role=menuitem]") == "Back to Drawn | Report damage…"
  tab.click("Back to Drawn")
  expect column(tab, :approved) == "B1 B3 B4 B5"
}

test "a remake isn't cleared for the saw by a tolerance that nobody approved" {
  set_time_limit(120s)
  tab = open_tab("/")
  tab.type("Measured width (mm)", "6400")
  tab.click("Record")
  tab.click("Edit drawing")
  tab.type("Tolerance (± mm)", "50")
  expect text(tab, "dialog .alert").ends_with("is remade, it will need approving again.")
  tab.click("Save")
  tab.reload()
  report_damage(tab, "A6")
  tab.click("Go ahead")
  expect column(tab, :measured) == "C5 C6 C7"
  expect column(tab, :drawn) == "A6 A7 A8 D1 D2 D3 D4"
}

// Wall B has leaves 12, 14, 16, 18 and 20.
fn open_with_spares_in_b() -> BrowserTab {
  tab = open_tab("/")
  open_wall(tab, "B · Elevator hall")
  tab.click("Change leaves…")
  tab.type("Hold back a spare", "After every 1 panel")
  tab.type("Leaves", "12 to 20")
  tab.click("Assign")
  tab
}

test "a repair says when it takes another wall's spare, and may still go ahead" {
  set_time_limit(120s)
  tab = open_with_spares_in_b()
  report_damage(tab, "A4")
  expect text(tab, ".changes li") == "A4 leaf 6 → 7" and text(tab, "dialog .alert") == ""
  tab.click("Cancel")
  report_damage(tab, "A8")
  expect text(tab, ".changes li") == "A8 leaf 11 → 13"
  expect text(tab, "dialog .alert")
    == "Leaf 13 is a spare in Elevator hall's run. B1 will no longer have a spare near enough."
  tab.click("Go ahead")
  open_wall(tab, "B · Elevator hall")
  expect text(tab, ".cover") == "There's a spare near enough for B2, B3, B4 or B5."
}

test "completing a run names each spare that it takes from another wall" {
  set_time_limit(120s)
  tab = open_with_spares_in_b()
  report_damage(tab, "A7")
  tab.click("Scrap it and decide later")
  tab.click("Complete the run…")
  expect text(tab, ".changes li") == "A7 no leaf → 13 | A8 leaf 11 → 15"
  expect text(tab, "dialog .alert")
    == "Leaves 13 and 15 are spares in Elevator hall's run. B1 and B2 will no longer have a spare near enough."
}

test "a repair moves leaves around a corner, and one Undo puts both walls back" {
  set_time_limit(180s)
  tab = open_job(with_corner_laid())
  leaves = text(tab, ".leaf-number")
  report_damage(tab, "C4")
  expect text(tab, ".outcome h3")
    == "No neighbor is lost, since C5, C6, C7, D1, D2, D3 and D4 can still change leaves"
  d_moves = "D1 leaf 9 → 10 | D2 leaf 10 → 11 | D3 leaf 11 → 12 | D4 leaf 12 → 13"
  expect text(tab, ".changes li")
    == "C4 leaf 5 → 6 | C5 leaf 6 → 7 | C6 leaf 7 → 8 | C7 leaf 8 → 9 | {d_moves}"
  expect text(tab, "dialog .face:has(.flag) .mark, dialog .corner")
    == "C4 | C5 | C6 | C7 | Corner | D1 | D2 | D3 | D4"
  tab.click("Go ahead")
  expect text(tab, "#stage-drawn .leaf-number") == "leaf 10 | leaf 11 | leaf 12 | leaf 13"
  tab.click("Undo")
  expect text(tab, ".leaf-number") == leaves and column(tab, :cut) == "C1 C2 C3 C4"

  tab.click("Edit drawing")
  tab.type(css("#widths"), "8 x 600")
  for label in ["Save", "Complete the run…"] { tab.click(label) }
  expect text(tab, ".changes li") == "C8 no leaf → 9 | {d_moves}"
}

test "a remake on one wall of a finished set brings the other back to Cut" {
  set_time_limit(180s)
  var job = with_corner_laid()
  job.measure(3, 2618)
  for stage in [Stage.approved, :measured, :cut] {
    progress.move_all(edit job, 3, [0, 1, 2, 3], stage)
  }

  progress.move_all(edit job, 2, [4, 5, 6], :cut)
  job.move(2, 0, :finished)
  tab = open_job(job)
  report_damage(tab, "C7")
  expect text(tab, ".outcome h3") == "There isn't the veneer for it"
  tab.click("Cancel")
  report_damage(tab, "D1")
  expect text(tab, ".outcome h3") == "D2, D3 and D4 must go back and be remade too"
  expect text(tab, ".changes li")
    == "D1 leaf 9 → 13 | D2 leaf 10 → 14 | D3 leaf 11 → 15 | D4 leaf 12 → 16"
  tab.click("Go ahead")
  expect Stage.all[2..].map(stage => column(tab, stage))
    == ["D1 D2 D3 D4", "C1 C2 C3 C4 C5 C6 C7", "A5 A6 A7 A8", "A1 A2 A3 A4"]
}

test "a repair that brings another veneer to a wall names it first" {
  set_time_limit(180s)
  var job = sample.lobby()
  progress.move_all(edit job, 3, [0, 1, 2, 3], :approved)
  Run { first: Leaf { flitch: 2, number: 1 } }.assign(edit job, 3)
  run.release(edit job, 3)
  job.join(2, 3)
  tab = open_job(job)
  open_wall(tab, "C · Lounge")
  is_damaged = each(true, false)
  if is_damaged { report_damage(tab, "C1") } else { tab.click("Complete the run…") }
  expect text(tab, "dialog .alert")
    == "This changes the veneer from plain sliced cherry to quarter sliced white oak. Mail alcove will need approving again, so all its panels go back to Drawn."
  tab.click("Go ahead")
  expect column(tab, :drawn) == "D1 D2 D3 D4"
  expect text(tab, "#stage-drawn .leaf-number") == "leaf 9 | leaf 10 | leaf 11 | leaf 12"
  expect column(tab, :measured) == if is_damaged { "C1 C5 C6 C7" } else { "C5 C6 C7" }
  expect column(tab, :cut) == if is_damaged { "C2 C3 C4" } else { "C1 C2 C3 C4" }
}

test "a repair names the spare that it takes from another set's corner" {
  set_time_limit(120s)
  var job = helpers.stocked(9, 3)
  for numbers in [[1, 2], [5, 6], [3]] { helpers.add_laid_wall(edit job, numbers, :cut) }
  for (id, name) in [(0, "North"), (1, "East")] { job.redraw(id, name, job.walls[id].drawing()) }
  job.join(0, 1)
  tab = open_job(job)
  report_damage(tab, "C1")
  expect text(tab, "dialog .alert")
    == "Leaf 4 is a spare in the run of North and East. A2 and B1 will no longer have a spare near enough."
}

test "a repair names a panel whose last spare it takes from beyond the end of that run" {
  set_time_limit(120s)
  var job = sample.lobby()
  is_flawed = each(true, false)
  if is_flawed { job.discard(Leaf { flitch: 0, number: 15 }) }
  tab = open_job(job)
  report_damage(tab, "A6")
  expect text(tab, ".changes li") == "A6 leaf 9 → 12 | A7 leaf 10 → 13 | A8 leaf 11 → 14"
  expect text(tab, "dialog .alert")
    == if is_flawed { "B1 will no longer have a spare near enough." } else { "" }
}

test "a run that's laid right against another leaves it a whole wall to remake" {
  set_time_limit(120s)
  tab = open_tab("/")
  open_wall(tab, "D · Mail alcove")
  for label in ["Assign leaves…", "Assign"] { tab.click(label) }
  expect text(tab, "#stage-drawn .leaf-number") == "leaf 12 | leaf 13 | leaf 14 | leaf 15"
  expect text(tab, ".cover") == "No spare is near enough to replace a panel by itself."
  report_damage(tab, "A8")
  expect text(tab, ".outcome h3") == "A1, A2, A3, A4, A5, A6 and A7 must go back and be remade too"
  expect tab.texts(css(".changes li")) == [
    "A1 leaf 3 → 21", "A2 leaf 4 → 22", "A3 leaf 5 → 23", "A4 leaf 6 → 24",
    "A5 leaf 8 → 25", "A6 leaf 9 → 26", "A7 leaf 10 → 27", "A8 leaf 11 → 28",
  ]
  expect text(tab, "dialog .alert") == "B5 will no longer have a spare near enough."
}

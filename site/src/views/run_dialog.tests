import test_tabs { BrowserTab, css, open_tab, role }
import ../rules/drawing { Drawing }
import ../rules/panel { Leaf, Stage }
import ../rules/progress
import ../sample
import ./driving { join, open_job, open_wall }
import ./reading { column, marks_to_cut, text }

with test_tabs

test "a run is chosen from those that are free, with spares held back" {
  tab = open_tab("/")
  open_wall(tab, "D · Mail alcove")
  tab.click("Assign leaves…")
  expect tab.value("Leaves") == "12"
  tab.type("Flitch", "C-31, Cherry")
  tab.type("Hold back a spare", "After every 2 panels")
  tab.type("Leaves", "3 to 7")
  expect text(tab, "dialog [data-fate=reserved] .ordinal") == "3 | 4 | 6 | 7"
  tab.click("Assign")
  expect text(tab, "#stage-drawn .leaf-number") == "leaf 3 | leaf 4 | leaf 6 | leaf 7"
  expect text(tab, ".cover") == "There's a spare near enough for D1, D2, D3 or D4."
}

test "a flitch with no room says so" {
  tab = open_tab("/")
  open_wall(tab, "B · Elevator hall")
  tab.click("Change leaves…")
  expect tab.value("Leaves") == "16"
  tab.type("Flitch", "O-88, White oak")
  tab.type("Hold back a spare", "After every 1 panel")
  expect text(tab, ".alert").starts_with("There's no run long enough") and tab.is_disabled("Assign")
}

test "leaves can be released, but not from a wall with a cut panel" {
  tab = open_tab("/")
  open_wall(tab, "B · Elevator hall")
  tab.click("Change leaves…")
  tab.click("Release its leaves")
  open_wall(tab, "A · Reception")
  expect text(tab, ".tally li") == "22 spare | 0 reserved | 8 cut | 0 spent"
  expect not tab.is_visible("Change leaves…")
}

// Elevator hall is open, with its five panels in Measured on W-214.
fn open_with_b_ready() -> BrowserTab {
  tab = open_tab("/")
  open_wall(tab, "B · Elevator hall")
  tab.type("Measured width (mm)", "3774")
  tab.click("Record")
  tab.click(css(".next", text: "Confirm 5 sizes"))
  tab
}

// Gives the open wall a run from this flitch, and returns what the page warned of first.
fn assign(tab: BrowserTab, flitch: Str) -> Text {
  tab.click(css("#veneer-check button"))
  tab.type("Flitch", flitch)
  warning = text(tab, "dialog .alert")
  tab.click("Assign")
  warning
}

test "a wall that was approved in walnut isn't cut in cherry" {
  set_time_limit(120s)
  tab = open_with_b_ready()
  tab.click("Change leaves…")
  tab.type("Flitch", "C-31, Cherry")
  tab.type("Leaves", "1 to 5")
  warning = text(tab, "dialog .alert")
  tab.click("Assign")
  expect marks_to_cut(tab) == "C5 C6 C7"
  expect column(tab, :drawn) == "B1 B2 B3 B4 B5 D1 D2 D3 D4"
  expect text(tab, "#stage-drawn .leaf-number") == "leaf 1 | leaf 2 | leaf 3 | leaf 4 | leaf 5"
  expect warning
    == "This changes the veneer from plain sliced walnut to plain sliced cherry. The wall will need approving again, so all its panels go back to Drawn."

  tab.click("Undo")
  expect column(tab, :measured) == "B1 B2 B3 B4 B5 C5 C6 C7"
  expect text(tab, "#veneer-check strong") == "W-214"
  expect text(tab, "[data-fate=reserved] .ordinal") == "16 | 17 | 18 | 19 | 20"
}

test "a wall remembers its veneer once its leaves are released, even after a reload" {
  set_time_limit(120s)
  tab = open_with_b_ready()
  tab.click("Change leaves…")
  tab.click("Release its leaves")
  tab.reload()
  expect column(tab, :measured) == "B1 B2 B3 B4 B5 C5 C6 C7"
  open_wall(tab, "B · Elevator hall")
  (flitch, stage) = each(("C-31, Cherry", Stage.drawn), ("W-214, Walnut", Stage.measured))
  expect assign(tab, flitch).contains("will need approving again") == (stage == :drawn)
  expect column(tab, stage).starts_with("B1 B2 B3 B4 B5")
}

test "another log or a first run keeps the approvals, but another slicing doesn't" {
  set_time_limit(120s)
  tab = open_with_b_ready()
  tab.click(role(:tab, "Veneer"))
  for (name, slicing) in [("W-300", "Plain sliced"), ("W-301", "Quarter sliced")] {
    tab.click("Add a flitch")
    tab.type("Name or log number", name)
    tab.type("Slicing", slicing)
    tab.type("Leaves", "10")
    tab.click("Save")
  }

  tab.click(role(:tab, "Shop"))
  expect assign(tab, "W-300, Walnut") == ""
  expect column(tab, :measured) == "B1 B2 B3 B4 B5 C5 C6 C7"
  expect assign(tab, "W-301, Walnut").contains("from plain sliced walnut to quarter sliced walnut")
  expect column(tab, :drawn) == "B1 B2 B3 B4 B5 D1 D2 D3 D4"

  open_wall(tab, "D · Mail alcove")
  tab.click(css(".next", text: "Approve 4 drawings"))
  expect assign(tab, "C-31, Cherry") == ""
  expect column(tab, :approved) == "D1 D2 D3 D4"
}

test "correcting a flitch moves no card, and its walls then have the corrected veneer" {
  set_time_limit(120s)
  tab = open_with_b_ready()
  board = Stage.all.map(stage => column(tab, stage))
  tab.click(role(:tab, "Veneer"))
  tab.click("Edit W-214")
  tab.type("Species", "Cherry")
  tab.click("Save")
  tab.click(role(:tab, "Shop"))
  expect Stage.all.map(stage => column(tab, stage)) == board
  expect assign(tab, "C-31, Cherry") == ""
  expect text(tab, "#veneer-check strong") == "C-31"
  expect Stage.all.map(stage => column(tab, stage)) == board
}

test "a set's run is chosen from either wall, and its corner's spares are left to it" {
  set_time_limit(180s)
  var job = sample.lobby()
  run.Run { first: Leaf { flitch: 0, number: 24 } }.assign(edit job, 3)
  job.join(1, 3)
  _ = job.add_wall("Stair", Drawing { widths: [600, 600] })
  tab = open_job(job)
  open_wall(tab, "E · Stair")
  tab.click("Assign leaves…")
  expect text(tab, "dialog label:last-child option")
    == "1 to 2 | 12 to 13 | 13 to 14 | 14 to 15 | 28 to 29 | 29 to 30"
  expect text(tab, "dialog h2") == "Choose a run for wall E" and tab.count(css(".corner")) == 0
  tab.click("Cancel")

  open_wall(tab, each("B · Elevator hall", "D · Mail alcove"))
  tab.click("Change leaves…")
  expect text(tab, "dialog h2") == "Choose a run for walls B and D" and tab.value("Leaves") == "16"
  tab.type("Hold back a spare", "After every 3 panels")
  tab.type("Leaves", "12 to 22")
  expect text(tab, "dialog .wall-name, dialog .corner")
    == "B · Elevator hall | Corner | D · Mail alcove"

  // The book match runs on from the five panels of B, whatever spares lie between.
  expect text(tab, "dialog .face:has(.turned) .mark") == "B2 | B4 | D1 | D3"
  expect tab.count(css("dialog .ribbons path")) == 9 and text(tab, "dialog .pages") == ""
  tab.click("Assign")
  expect text(tab, "#stage-approved .leaf-number")
    == "leaf 12 | leaf 13 | leaf 14 | leaf 16 | leaf 17"
  expect text(tab, "#stage-drawn .leaf-number") == "leaf 18 | leaf 20 | leaf 21 | leaf 22"
  expect text(tab, ".cover") == "There's a spare near enough for B3, B4, D1, D2 or D4."
}

test "a set's run names just the walls whose veneer it changes" {
  set_time_limit(180s)
  var job = sample.lobby()
  progress.move_all(edit job, 3, [0, 1, 2, 3], :approved)
  tab = open_job(job)
  join(tab, "B · Elevator hall", "D · Mail alcove")
  open_wall(tab, "D · Mail alcove")
  tab.click("Change leaves…")
  tab.type("Flitch", "C-31, Cherry")
  tab.type("Leaves", "1 to 9")
  expect text(tab, "dialog .alert")
    == "This changes the veneer from plain sliced walnut to plain sliced cherry. Elevator hall will need approving again, so all its panels go back to Drawn."
  tab.click("Assign")
  expect column(tab, :drawn) == "B1 B2 B3 B4 B5" and column(tab, :approved) == "D1 D2 D3 D4"
  expect assign(tab, "W-214, Walnut").contains("Elevator hall and Mail alcove will need approving")
}

test "a run names the panels of other sets that it leaves without a spare, and may still be taken" {
  set_time_limit(120s)
  tab = open_tab("/")
  open_wall(tab, "D · Mail alcove")
  tab.click("Assign leaves…")
  for (leaves, warning) in [
    ("21 to 24", "B5 will no longer have a spare near enough."),
    ("22 to 25", ""),
    ("12 to 15", "A8 and B1 will no longer have a spare near enough."),
  ] {
    tab.type("Leaves", leaves)
    expect text(tab, "dialog .alert") == warning
  }

  tab.click("Assign")
  open_wall(tab, "A · Reception")
  expect text(tab, ".cover") == "There's a spare near enough for A1, A4 or A5."
}

import test_tabs { BrowserTab, css, open_tab, role }
import ../rules/panel { Stage }
import ./driving { join, open_job, open_wall, store }
import ./jobs { with_corner_laid, with_d_from }
import ./reading { column, marks_to_cut, stored_job, text }

with test_tabs

// Every card with its leaf, column by column.
fn board(tab: BrowserTab) -> List<Text> {
  Stage.all.map(stage => text(tab, "#stage-{stage.name} .title"))
}

fn wall_list(tab: BrowserTab) -> Text {
  tab.texts(css(".caption strong")).map(title => title.first_bytes(1)).join("")
}

test "Lounge is joined to Mail alcove, and its run is carried around the corner" {
  set_time_limit(180s)
  tab = open_tab("/")
  before = board(tab)
  join(tab, "C · Lounge", "D · Mail alcove")
  expect board(tab) == before
  tab.click(role(:tab, "Schedule"))
  expect tab.is_disabled("Download cut list")
  tab.click(role(:tab, "Shop"))
  expect text(tab, "#stage-measured .hold") == "Gap in the run | Gap in the run | Gap in the run"
  expect text(tab, ".meets") == "Right end meets D · Mail alcove"
  expect text(tab, ".neighbors") == "Meets D | Meets C"
  tab.click("Undo")
  expect text(tab, ".meets") == "" and tab.is_disabled("Undo")
  tab.click("Redo")

  open_wall(tab, "D · Mail alcove")
  expect text(tab, ".meets") == "Left end meets C · Lounge" and not tab.is_visible("Assign leaves…")
  expect text(tab, ".cover") == "The run is short of 4 leaves."
  tab.click("Complete the run…")
  expect text(tab, "dialog .alert") == ""
  tab.click("Go ahead")
  expect text(tab, "#stage-drawn .leaf-number") == "leaf 9 | leaf 10 | leaf 11 | leaf 12"
  expect text(tab, "#veneer-check strong") == "O-88" and marks_to_cut(tab) == "C5 C6 C7"
  tab.reload()
  expect text(tab, ".neighbors") == "Meets D | Meets C"
}

test "a set's cards wait for all its walls, and are then finished together" {
  set_time_limit(180s)
  tab = open_job(with_corner_laid())
  open_wall(tab, "C · Lounge")
  tab.click(css(".next", text: "Cut 3 panels"))
  expect text(tab, ".next") == "Waits for its set"
  expect tab.texts(css("#stage-cut .hold")) == List.filled(7, "Waits for its set")
  open_wall(tab, "D · Mail alcove")
  tab.click(css(".next", text: "Approve 4 drawings"))
  tab.type("Measured width (mm)", "2618")
  tab.click("Record")
  for step in ["Confirm 4 sizes", "Cut 4 panels"] { tab.click(css(".next", text: step)) }
  tab.click("Finish set C1")
  expect column(tab, :finished) == "A5 A6 A7 A8 C1 C2 C3 C4 C5 C6 C7 D1 D2 D3 D4"
}

// Why the page won't join these two.
fn refusal(tab: BrowserTab, left: Str, right: Str) -> Text {
  open_wall(tab, left)
  tab.click("Join its right end…")
  tab.type("Wall on its right", right)
  expect tab.is_disabled("Join")
  reason = text(tab, "dialog .alert")
  tab.click("Cancel")
  reason
}

test "a join is refused for two flitches, a finished wall or a long skip" {
  set_time_limit(120s)
  tab = open_tab("/")
  expect refusal(tab, "B · Elevator hall", "C · Lounge").contains("two flitches")
  expect refusal(tab, "A · Reception", "D · Mail alcove").starts_with("Wall A is already finished")
  store(tab, with_d_from(25))
  expect refusal(tab, "B · Elevator hall", "D · Mail alcove").starts_with("That skips 4 leaves")
}

test "walls are joined and listed in the order of their leaves, and never in a ring" {
  set_time_limit(180s)
  (b, d) = ("B · Elevator hall", "D · Mail alcove")
  tab = open_job(with_d_from(12))
  expect refusal(tab, b, d).contains("in order")
  join(tab, d, b)
  expect wall_list(tab) == "ACDB"
  expect refusal(tab, b, d).contains("ring")
  expect refusal(tab, "C · Lounge", b) == "The left end of wall B is already joined."
  open_wall(tab, b)
  for label in ["Change leaves…", "Release its leaves"] { tab.click(label) }
  expect text(tab, "#stage-drawn .leaf-number, #stage-approved .leaf-number") == ""
  expect refusal(tab, b, d).contains("ring")
}

test "a corner isn't lost to a redraw, a smaller skip or a removed wall" {
  set_time_limit(180s)
  var job = with_d_from(24)
  job.join(1, 3)
  tab = open_job(job)
  expect wall_list(tab) == "ABDC"
  open_wall(tab, "B · Elevator hall")
  tab.click("Edit drawing")
  tab.type(css("#widths"), "4 x 750")
  expect text(tab, "dialog .alert").starts_with("That skips 4 leaves at the corner")
  for label in ["Save", "Cancel"] { tab.click(label) }
  open_wall(tab, "D · Mail alcove")
  for label in ["Edit drawing", "Remove wall"] { tab.click(label) }
  expect text(tab, ".toast").contains("A joined wall can't be removed.")
  tab.click("Cancel")
  tab.click(role(:tab, "Veneer"))
  tab.click("Edit W-214")
  tab.type("Longest skip", "2")
  tab.click("Save")
  expect text(tab, ".toast").contains("depends on this flitch")
  expect stored_job(tab) == job
}

test "a corner is parted after a question, and its walls then go their own ways" {
  set_time_limit(180s)
  tab = open_job(with_corner_laid())
  open_wall(tab, "C · Lounge")
  tab.click(css(".next", text: "Cut 3 panels"))
  before = board(tab)
  for (answer, neighbors) in [("Cancel", "Meets D | Meets C"), ("Part the corner", "")] {
    tab.click("Part C from D")
    expect text(tab, "dialog h2") == "Part C · Lounge from D · Mail alcove?"
    expect text(tab, "dialog p").contains("will no longer be kept")
    tab.click(answer)
    expect board(tab) == before and text(tab, ".neighbors") == neighbors
  }

  tab.click("Undo")
  expect board(tab) == before and text(tab, ".neighbors") == "Meets D | Meets C"
  tab.click("Redo")
  tab.click("Finish set C1")
  expect column(tab, :finished) == "A5 A6 A7 A8 C1 C2 C3 C4 C5 C6 C7"
  expect refusal(tab, "C · Lounge", "D · Mail alcove").starts_with("Wall C is already finished")
}

// Which way the page says that each panel faces. S is as sliced, and T is turned over.
import test_tabs { BrowserTab, css, open_tab }
import ../rules/helpers
import ../rules/job { Job }
import ./driving { join, open_file, open_job, open_wall, press_all, report_damage }
import ./jobs { with_d_cleared, with_d_from }
import ./reading { faces, faces_drawn, faces_to_cut, text }

with test_tabs

fn previewed(tab: BrowserTab) -> Text { faces_drawn(tab, "dialog .face", ".mark") }

// What the line under the open wall's name says of its match.
fn matching(tab: BrowserTab) -> Text { text(tab, ".drawing hgroup p").split_text(" · ").list()[1] }

const b = "B · Elevator hall"
const c = "C · Lounge"
const d = "D · Mail alcove"

test "Mail alcove mirrors Elevator hall at their corner, after a reload and from a file too" {
  set_time_limit(300s)
  tab = open_tab("/")
  join(tab, b, d)
  expect faces(tab, b) == "STSTS" and faces(tab, d) == "----"
  expect matching(tab) == "Book match, starts turned over"
  tab.click("Complete the run…")
  expect previewed(tab) == "STSTSTSTS"
  tab.click("Go ahead")
  expect text(tab, "#stage-drawn .leaf-number") == "leaf 21 | leaf 22 | leaf 23 | leaf 24"
  expect text(tab, "#veneer-check strong") == "W-214"
  for since in ["the run", "a reload", "a file"] {
    if since == "a reload" { tab.reload() }
    if since == "a file" {
      press_all(tab, "Job > Save to a file > Job > Start an empty job > Replace")
      open_file(tab, tab.downloads()[0].text())
    }

    expect faces(tab, b) == "STSTS" and matching(tab) == "Book match"
    expect faces(tab, d) == "TSTS" and matching(tab) == "Book match, starts turned over"
  }
}

test "the cut list has the faces that run on around the corner, for remakes too" {
  set_time_limit(300s)
  var job = with_d_from(21)
  job.join(1, 3)
  tab = open_job(job)
  open_wall(tab, d)
  tab.click(css(".next", text: "Approve 4 drawings"))
  tab.type("Measured width (mm)", "2618")
  tab.click("Record")
  tab.click(css(".next", text: "Confirm 4 sizes"))
  expect faces_to_cut(tab) == "C5 6 S, C6 7 S, C7 8 S, D1 21 T, D2 22 S, D3 23 T, D4 24 S"
  tab.click(css(".next", text: "Cut 4 panels"))
  report_damage(tab, "D3")
  expect previewed(tab) == "STSTSTSTS"
  tab.click("Go ahead")
  expect faces_to_cut(tab) == "C5 6 S, C6 7 S, C7 8 S, D3 25 T, D4 26 S"
  expect faces(tab, d) == "TSTS"
}

test "spares that are held back don't change whose turn it is" {
  set_time_limit(180s)
  tab = open_tab("/")
  join(tab, b, d)
  tab.click("Change leaves…")
  tab.type("Hold back a spare", "After every 3 panels")
  tab.type("Leaves", "12 to 22")
  tab.click("Assign")
  expect text(tab, "#stage-approved .leaf-number")
    == "leaf 12 | leaf 13 | leaf 14 | leaf 16 | leaf 17"
  expect text(tab, "#stage-drawn .leaf-number") == "leaf 18 | leaf 20 | leaf 21 | leaf 22"
  expect faces(tab, b) == "STSTS" and faces(tab, d) == "TSTS"
}

test "a wall that follows an even number of panels starts as sliced" {
  set_time_limit(180s)
  tab = open_job(with_d_from(12))
  join(tab, d, b)
  expect faces(tab, d) == "STST" and matching(tab) == "Book match"
  expect faces(tab, b) == "STSTS" and matching(tab) == "Book match"
}

test "a slip match is never turned over, and a book match after it starts as sliced" {
  set_time_limit(180s)
  tab = open_tab("/")
  join(tab, c, d)
  for label in ["Complete the run…", "Go ahead"] { tab.click(label) }
  expect faces(tab, c) == "SSSSSSS" and matching(tab) == "Slip match"
  expect faces(tab, d) == "STST" and matching(tab) == "Book match"
}

test "making the middle wall a slip match turns the next one, and one Undo puts both back" {
  set_time_limit(300s)
  var job = helpers.stocked(20, 1)
  for count in [3, 2, 4] { _ = helpers.add_bare_wall(edit job, count) }
  tab = open_job(job)
  walls: List<Text> = ["A · Wall", "B · Wall", "C · Wall"]
  join(tab, walls[0], walls[1])
  join(tab, walls[1], walls[2])
  tab.click("Assign leaves…")
  tab.type("Leaves", "1 to 9")
  tab.click("Assign")
  expect walls.map(wall => faces(tab, wall)) == ["STS", "TS", "TSTS"]
  open_wall(tab, walls[1])
  tab.click("Edit drawing")
  tab.type("Match", "Slip match")
  tab.click("Save")
  expect walls.map(wall => faces(tab, wall)) == ["STS", "SS", "STST"]
  tab.click("Undo")
  expect walls.map(wall => faces(tab, wall)) == ["STS", "TS", "TSTS"]
}

// The job, with all of Mail alcove in Measured but for D1, which is cut.
fn with_d1_cut(take job: Job) -> Job {
  job = with_d_cleared(job)
  job.move(3, 0, :cut)
  job
}

test "a wall that's partly cut isn't turned by a join, and the page says so before and after" {
  set_time_limit(180s)
  warning = "The book match doesn't mirror at the left end of Mail alcove, since panels that are already cut can't be turned over."
  tab = open_job(with_d1_cut(with_d_from(21)))
  open_wall(tab, b)
  tab.click("Join its right end…")
  tab.type("Wall on its right", d)
  expect text(tab, ".unmirrored") == warning and text(tab, "dialog .unmirrored") == warning
  tab.click("Join")
  expect faces(tab, b) == "STSTS" and text(tab, ".unmirrored") == warning
  expect faces(tab, d) == "STST" and text(tab, ".unmirrored") == warning
  expect matching(tab) == "Book match"
  expect faces_to_cut(tab) == "C5 6 S, C6 7 S, C7 8 S, D2 22 T, D3 23 S, D4 24 T"
}

test "a wall that was cut turned over stays so once it's parted, and after a reload" {
  set_time_limit(180s)
  var job = with_d_from(21)
  job.join(1, 3)
  tab = open_job(with_d1_cut(job))
  open_wall(tab, d)
  expect text(tab, ".unmirrored") == ""
  for label in ["Part B from D", "Part the corner"] { tab.click(label) }
  tab.reload()
  expect faces(tab, d) == "TSTS" and matching(tab) == "Book match, starts turned over"
  expect faces_to_cut(tab) == "C5 6 S, C6 7 S, C7 8 S, D2 22 S, D3 23 T, D4 24 S"
}

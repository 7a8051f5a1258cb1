import test_tabs { BrowserTab, css, open_tab, role }
import ./rules/flitch { Flitch }
import ./rules/helpers
import ./rules/job { Job }
import ./rules/panel { Place }
import ./words
import ./views/driving { open_job, open_wall, report_damage }
import ./views/reading { column, download_cut_list, text }

with test_tabs

test "every room fits a phone" {
  set_time_limit(120s)
  tab = open_tab("/")
  tab.resize(390, 800)
  expect not tab.overflows_horizontally(css(".spread"))
  for room in screen.Room.all {
    tab.click(role(:tab, room.label))
    expect not tab.overflows_horizontally(css("html"))
  }
}

test "README.md's example takes Elevator hall from a misfit to the cut list" {
  set_time_limit(120s)
  tab = open_tab("/")
  open_wall(tab, "B · Elevator hall")
  tab.click("Redraw evenly")
  expect text(tab, ".widths span") == "747 | 747 | 746 | 746 | 746"
  for step in ["Approve 5 drawings", "Confirm 5 sizes"] { tab.click(css(".next", text: step)) }
  expect download_cut_list(tab) == [
    "B1,Elevator hall,747,2400,W-214,16,As sliced",
    "B2,Elevator hall,747,2400,W-214,17,Turned over",
    "B3,Elevator hall,746,2400,W-214,18,As sliced",
    "B4,Elevator hall,746,2400,W-214,19,Turned over",
    "B5,Elevator hall,746,2400,W-214,20,As sliced",
    "C5,Lounge,600,2100,O-88,6,As sliced",
    "C6,Lounge,600,2100,O-88,7,As sliced",
    "C7,Lounge,600,2100,O-88,8,As sliced",
  ]
  expect tab.downloads()[0].name == "cut-list.csv"
}

test "an empty job is taken all the way to the wall" {
  set_time_limit(120s)
  tab = open_tab("/")
  for label in ["Job", "Start an empty job", "Replace", "Add a wall"] { tab.click(label) }
  tab.type("Name", "North")
  tab.click("Save")
  tab.click(css("button.next"))
  expect text(tab, ".caption small") == "Wall not measured"
  tab.type("Measured width (mm)", "2420")
  tab.click("Record")
  tab.click(css("button.next"))
  expect text(tab, ".caption small") == "Needs a leaf"
  tab.click("Assign leaves…")
  expect tab.is_disabled("Assign")
  tab.click("Cancel")

  tab.click(role(:tab, "Veneer"))
  tab.click("Add a flitch")
  tab.type("Name or log number", "M-1")
  tab.click("Save")
  tab.click(role(:tab, "Shop"))
  tab.click("Assign leaves…")
  tab.click("Assign")
  for _ in 0..3 { tab.click(css("button.next")) }
  expect column(tab, :installed) == "A1 A2 A3 A4"
}

test "the longest wall is repaired from the deepest flitch" {
  set_time_limit(120s)
  var job = helpers.stocked(300, 9)
  helpers.add_laid_wall(edit job, List.filled_by(40, at => 101 + at), :cut)
  tab = open_job(job)
  report_damage(tab, "A38")
  expect text(tab, ".changes li") == "A38 leaf 138 → 141 | A39 leaf 139 → 142 | A40 leaf 140 → 143"
  expect is_in_view(tab, css("dialog .damaged"))
  expect tab.is_visible("More to the left") and not tab.is_visible("More to the right")
}

// Whether all of it can be seen in the dialog's preview, without scrolling either way.
fn is_in_view(tab: BrowserTab, target: Str) -> Bool {
  box = tab.bounding_box(target)
  window = tab.bounding_box(css("dialog .window"))
  window.x <= box.x
    and box.x + box.width <= window.x + window.width
    and tab.bounding_box(css("dialog")).y <= box.y
    and box.y + box.height <= tab.bounding_box(css("dialog footer")).y
}

// Four walls of 40 panels make one set, on leaves 1 to 160. The first two are cut.
fn long_chain() -> Job {
  var job = helpers.stocked(300, 9)
  for id in 0..4 {
    numbers = List.filled_by(40, at => 40 * id + at + 1)
    helpers.add_laid_wall(edit job, numbers, if id < 2 { :cut } else { :drawn })
    if id > 0 { job.join(id - 1, id) }
  }

  job
}

test "a repair of a long set opens on the damaged panel and its corner, on a phone too" {
  set_time_limit(300s)
  tab = open_job(long_chain())
  (width, height) = each((1280, 800), (390, 800), (320, 568))
  tab.resize(width, height)
  report_damage(tab, "B40")
  expect is_in_view(tab, css("dialog .damaged"))
  expect is_in_view(tab, css("dialog .elevation:has(.damaged) + .corner span"))
  if height == 800 {
    expect tab.bounding_box(css("dialog h2")).y > tab.bounding_box(css("dialog")).y
  }

  expect tab.count(css("dialog .corner")) == 3 and tab.count(css("dialog .face")) == 160
  expect text(tab, ".outcome h3")
    == "No neighbor is lost, since C1 to C40 and D1 to D40 can still change leaves"
  moves = List.filled_by(80, at => {
    "{words.mark(Place { wall: 2 + at / 40, at: at % 40 })} leaf {81 + at} → {82 + at}"
  })

  expect text(tab, ".changes li") == "B40 leaf 80 → 81 | {moves.join(" | ")}"
  expect tab.is_visible("More to the left")
  tab.click("More to the right")
  expect not is_in_view(tab, css("dialog .damaged"))
}

test "the longest wall is warned of a lost cut, another wall's spare and a new veneer" {
  set_time_limit(300s)
  var job = helpers.stocked(300, 9)
  _ = job.add_flitch(Flitch { ..job.flitches[0], name: "C-1", species: :cherry })
  helpers.add_laid_wall(edit job, List.filled_by(40, at => 1 + at), :measured)
  helpers.add_laid_wall(edit job, List.filled_by(40, at => 41 + 2 * at), :cut)
  tab = open_job(job)
  tab.click(css("button.next"))
  tab.press("ctrl+z")

  // Keys that are held down don't get past the question.
  tab.press("ctrl+z")
  expect text(tab, "dialog h2").ends_with("A38, A39 and A40?")
  tab.click("Undo the cut")
  report_damage(tab, "A40")
  expect text(tab, ".alert")
    == "Leaf 42 is a spare in Wall's run. B1 will no longer have a spare near enough."
  for label in ["Go ahead", "Change leaves…"] { tab.click(label) }
  tab.type("Flitch", "C-1, Cherry")
  expect text(tab, ".alert").contains("will need approving again")
  tab.click("Assign")
  expect text(tab, ".stage .count") == "40 | 0 | 0 | 40 | 0 | 0"
}

test "no run of random presses makes the page panic" {
  set_time_limit(300s)
  open_tab("/").run_random_steps(150)
}

import test_tabs { css, open_blank_tab, open_tab }
import ./views/driving { open_job, press_all }
import ./views/reading { column, text }

with test_tabs

// A browser that's killed can lose its last minute of :local, but gets back all of :unsent.
test "a cut outlasts a crash of the browser" {
  tab = open_tab("/")
  tab.click("Approve D1")
  on_disk = tab.stored(:local, "millwork")
  tab.click("Cut C6")
  tab.store(:local, "millwork", on_disk, is_heard: false)
  tab.reload()
  expect column(tab, :measured) == "C5 C7"
}

const earlier_job = """
  \{"job":\{"name":"Pier 9","walls":[[0,\{"name":"North",
  "layout":\{"height":2400,"reveal":6,"tolerance":3,"matching":"book"},
  "panels":[\{"width":600,"stage":"measured","leaf":\{"flitch":0,"number":2},"is_remake":false}],
  "measured":600}]],
  "flitches":[[0,\{"name":"W-1","species":"walnut","slicing":"plain","leaf_count":3,"max_skip":1}]],
  "spent":[\{"flitch":0,"number":1}],"next_wall":1,"next_flitch":1}}
  """

test "a job that an earlier build saved opens, and can be carried on" {
  tab = open_blank_tab()
  tab.store(:local, "millwork", earlier_job)
  tab.visit("/")
  tab.click("Cut A1")
  tab.reload()
  expect text(tab, "h1") == "Pier 9" and column(tab, :cut) == "A1"
}

test "an earlier build's job opens as it was, even if it was cut beside a panel in Drawn" {
  neighbors = `{"width":600,"stage":"cut","leaf":{"flitch":0,"number":3}},{"width":600,"stage":"drawn","leaf":{"flitch":0,"number":4}}`
  stored = earlier_job
    .replace(`"is_remake":false}`, `"is_remake":false},` + neighbors)
    .replace(`"measured":600`, `"measured":1812`)
    .replace(`"leaf_count":3`, `"leaf_count":4`)
  tab = open_tab("/")
  tab.store(each(test_tabs.TabStorageArea.local, :unsent), "millwork", stored)
  tab.reload()
  expect Stage.all.map(stage => column(tab, stage)) == ["A3", "", "A1", "A2", "", ""]
  expect text(tab, "#stage-measured .hold") == "Wall not approved"
}

test "in an earlier build's job, a wall has its flitch's veneer, or none if it has no leaves" {
  (leaf, stage) = each((`{"flitch":0,"number":2}`, Stage.drawn), ("null", Stage.measured))
  var opened = json.decode<Saved>(earlier_job.replace(`{"flitch":0,"number":2}`, leaf)).job
  oak = opened.add_flitch(Flitch { name: "O-1", species: :oak, leaf_count: 3, max_skip: 1 })
  Run { first: Leaf { flitch: oak, number: 1 } }.assign(edit opened, 0)
  expect opened.walls[0].panels[0].stage == stage
}

test "a saved job that can't be read is reported, until another is saved" {
  tab = open_tab("/")
  tab.store(each(test_tabs.TabStorageArea.local, :unsent), "millwork", "sawdust")
  tab.reload()
  expect text(tab, ".alert").contains("is damaged")
  tab.click("Cut C6")
  expect text(tab, ".alert") == ""
}

test "while storage is full the page says so, and its changes are saved once there's room" {
  tab = open_tab("/")
  tab.click("Approve D1")
  tab.set_storage_full(true)
  tab.click("Cut C5")
  tab.click("Install A5")
  expect tab.screen().contains("couldn't be saved")
  tab.set_storage_full(false)
  tab.click("Cut C7")
  tab.reload()
  expect column(tab, :measured) == "C6" and column(tab, :finished) == "A6 A7 A8"
}

// Some presses, and the panels that were cut by the step that Undo would then take back.
const undone_cuts: List<(Text, Text)> = [
  ("Cut C5", "C5"),
  ("More for C6 > Move to Cut", "C6"),
  ("Cut C5 > Approve D1", ""),
  ("Cut C5 > Record", "C5"),
  ("Cut C5 > Approve D1 > Undo", "C5"),
  ("Cut C5 > Undo > Undo the cut > Redo", "C5"),
  ("Cut C5 > Cut C7 > Undo > Undo the cut", "C5"),
  ("Approve D1 > Cut C5 > Undo > Undo the cut", ""),
  ("Install A5", ""),
  // The rest of the set returns to Cut here, without being cut.
  ("More for A4 > Report damage… > Go ahead", ""),
  ("More for A4 > Report damage… > Go ahead > Cut A4", "A4"),
  // Opening a job cuts nothing, however many cut panels it has.
  ("Job > Start an empty job > Replace > Job > Open the sample lobby > Replace", ""),
  ("Cut C5 > Job > Open the sample lobby > Replace", ""),
]

test "Undo asks just if the step that it takes back cut panels, however that step was reached" {
  set_time_limit(300s)
  (presses, marks) = undone_cuts[each(0..undone_cuts.size)]
  tab = open_tab("/")
  press_all(tab, presses)

  saved = tab.stored(:unsent, "millwork")
  if each(true, false) { tab.click("Undo") } else { tab.press("ctrl+z") }
  if marks != "" {
    expect text(tab, "dialog h2") == "Undo the cutting of {marks}?"
    expect tab.stored(:unsent, "millwork") == saved
    tab.click("Undo the cut")
  }

  expect tab.stored(:unsent, "millwork") != saved and tab.count(css("dialog")) == 0
}

test "Undo keeps the last 100 steps" {
  set_time_limit(300s)
  tab = open_job(Job("Pier 9"))
  tab.click("Add a wall")
  tab.type("Name", "North")
  tab.click("Save")
  for width in 1..=101 {
    tab.type("Measured width (mm)", "{width}")
    tab.click("Record")
  }

  for _ in 0..100 { tab.click("Undo") }
  expect tab.is_disabled("Undo") and tab.value("Measured width (mm)") == "1"
}

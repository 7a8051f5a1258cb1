import test_tabs { css, open_tab, role }
import ./driving { open_wall, report_damage }
import ./reading { text }

with test_tabs

test "a flawed leaf is no longer counted on as a spare" {
  tab = open_tab("/")
  tab.click(role(:tab, "Veneer"))
  tab.click("W-214 leaf 2, spare")
  tab.click("Cancel")
  tab.click("W-214 leaf 7, spare")
  tab.click("Discard it")
  expect text(tab, "#flitch-0 .tally li") == "16 spare | 5 reserved | 8 cut | 1 spent"
  expect text(tab, "#flitch-1 .tally li") == "9 spare | 3 reserved | 4 cut | 0 spent"
  tab.click("W-214 leaf 3, cut")
  expect text(tab, ".cover") == "There's a spare near enough for A1 or A8."
}

test "when a log runs out, a new one lets the whole wall be remade" {
  set_time_limit(120s)
  tab = open_tab("/")
  tab.click(role(:tab, "Veneer"))
  tab.click("Edit O-88")
  tab.type("Leaves", "8")
  tab.click("Save")
  tab.click(role(:tab, "Shop"))
  report_damage(tab, "C3")
  expect text(tab, ".outcome h3") == "There isn't the veneer for it"
  tab.click("Scrap it and decide later")

  tab.click(role(:tab, "Veneer"))
  tab.click("Add a flitch")
  tab.type("Name or log number", "O-89")
  tab.type("Species", "White oak")
  tab.type("Slicing", "Quarter sliced")
  tab.click("Save")
  tab.click(role(:tab, "Shop"))
  open_wall(tab, "C · Lounge")
  tab.click("Complete the run…")
  expect text(tab, ".outcome h3") == "C1, C2 and C4 must go back and be remade too"
  expect text(tab, ".outcome p").ends_with("The whole wall moves to O-89.")
}

test "only a flitch that no wall uses can be removed" {
  tab = open_tab("/")
  tab.click(role(:tab, "Veneer"))
  for name in ["C-31", "O-88"] {
    tab.click("Edit {name}")
    tab.click("Remove flitch")
  }

  expect text(tab, ".toast").contains("A wall's run depends on this flitch")
  tab.click("Cancel")
  expect text(tab, ".flitch h3")
    == "W-214 · Walnut, plain sliced | O-88 · White oak, quarter sliced"
}

test "editing a flitch changes just what was typed" {
  tab = open_tab("/")
  tab.click(role(:tab, "Veneer"))
  tab.click("Edit O-88")
  expect tab.value("Longest skip") == "4"
  tab.type("Longest skip", "1")
  tab.click("Save")
  expect text(tab, "#flitch-1 h3") == "O-88 · White oak, quarter sliced"
  expect text(tab, "#flitch-1 hgroup p")
    == "Neighbors still match with up to 1 leaf skipped between them."
  expect text(tab, "#flitch-1 .tally li") == "9 spare | 3 reserved | 4 cut | 0 spent"
}

test "a log can't be entered twice" {
  tab = open_tab("/")
  tab.click(role(:tab, "Veneer"))
  tab.click("Add a flitch")
  tab.type("Name or log number", each("O-88", "o-88"))
  tab.click("Save")
  expect tab.count(css(".flitch")) == 3
  expect text(tab, ".toast").contains("Another flitch has that name")
}

test "an empty job has no veneer and no cut list, and its first flitch may allow no skip" {
  set_time_limit(120s)
  tab = open_tab("/")
  for label in ["Job", "Start an empty job", "Replace"] { tab.click(label) }
  tab.click(role(:tab, "Veneer"))
  expect text(tab, ".empty") == "There's no veneer on this job yet."
  tab.click("Add a flitch")
  tab.type("Name or log number", "M-1")
  tab.type("Longest skip", "0")
  tab.click("Save")
  expect text(tab, ".flitch hgroup p") == "No leaf may be skipped between neighbors."
  tab.click(role(:tab, "Schedule"))
  expect text(tab, ".heading p").starts_with("Cleared for the saw: 0 panels.")
  expect tab.is_disabled("Download cut list")
}

import csv
import test_tabs { open_tab, role }
import ./driving { open_wall, report_damage }
import ./reading { download_cut_list, text }

with test_tabs

test "the schedule lists each panel with its size, leaf, face and hold" {
  tab = open_tab("/")
  tab.click(role(:tab, "Schedule"))
  expect text(tab, "tbody tr:nth-child(10) > *")
    == "B2 | Elevator hall | 750 | 2400 | W-214 | 17 | Turned over | Approved | Drawing 18 mm too wide"
}

test "the cut list leaves off every panel that's held or already cut" {
  set_time_limit(120s)
  tab = open_tab("/")
  report_damage(tab, "A6")
  tab.click("Go ahead")
  report_damage(tab, "C6")
  tab.click("Scrap it and decide later")
  tab.click(role(:tab, "Schedule"))
  expect text(tab, ".heading p").starts_with("Cleared for the saw: 3 panels.")
  expect download_cut_list(tab) == [
    "A6,Reception,800,2400,W-214,12,Turned over",
    "A7,Reception,800,2400,W-214,13,As sliced",
    "A8,Reception,800,2400,W-214,14,Turned over",
  ]
}

test "a name with a comma, quotes or a formula keeps its own cell, and a job's file has its name" {
  set_time_limit(120s)
  tab = open_tab("/")
  open_wall(tab, "C · Lounge")
  tab.click("Edit drawing")
  tab.type("Name", `Lounge, "east"`)
  tab.click("Save")
  tab.click(role(:tab, "Veneer"))
  tab.click("Edit O-88")
  tab.type("Name or log number", "=1+1")
  tab.click("Save")
  expect csv.rows(download_cut_list(tab)[0], ',')[0]
    == ["C5", `Lounge, "east"`, "600", "2100", "'=1+1", "6", "As sliced"]
  for label in ["Job", "Save to a file"] { tab.click(label) }
  expect tab.downloads()[1].name == "Harbor Tower lobby.json"
}

import test_tabs { open_tab }
import ./reading { open_wall, text }

with test_tabs

test "a run is chosen from those that are free, with spares held back" {
  tab = open_tab("/")
  open_wall(tab, "D · Mail alcove")
  tab.click("Assign leaves…")
  expect tab.value("Leaves") == "12"
  tab.type("Flitch", "C-31, Cherry")
  tab.type("Hold back a spare", "After every 2 panels")
  tab.type("Leaves", "3 to 7")
  expect text(tab, "dialog [data-fate=reserved] .ordinal") == "3 | 4 | 6 | 7"
  tab.click("Assign")
  expect text(tab, "#stage-drawn .leaf-number") == "leaf 3 | leaf 4 | leaf 6 | leaf 7"
  expect text(tab, ".cover") == "There's a spare near enough for D1, D2, D3 or D4."
}

test "a flitch with no room says so" {
  tab = open_tab("/")
  open_wall(tab, "B · Elevator hall")
  tab.click("Change leaves…")
  expect tab.value("Leaves") == "16"
  tab.type("Flitch", "O-88, White oak")
  tab.type("Hold back a spare", "After every 1 panel")
  expect text(tab, ".alert").starts_with("There's no run long enough") and tab.is_disabled("Assign")
}

test "leaves can be released, but not from a wall with a cut panel" {
  tab = open_tab("/")
  open_wall(tab, "B · Elevator hall")
  tab.click("Change leaves…")
  tab.click("Release its leaves")
  open_wall(tab, "A · Reception")
  expect text(tab, ".tally li") == "22 spare | 0 reserved | 8 cut | 0 spent"
  expect not tab.is_visible("Change leaves…")
}

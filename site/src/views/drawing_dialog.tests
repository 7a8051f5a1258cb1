import test_tabs { css, open_tab }
import ./driving { open_wall }
import ./reading { column, text }

with test_tabs

test "a new wall is drawn, and its cards join the board" {
  tab = open_tab("/")
  tab.click("Add a wall")
  tab.type(css("#widths"), "400 + 2 x")
  expect tab.is_disabled("Save")
  tab.type(css("#widths"), "400 + 2 x 750")
  tab.type("Reveal (mm)", "10")
  tab.type("Height (mm)", "2700")
  tab.type("Match", "Slip match")
  tab.type("Tolerance (± mm)", "8")
  tab.type("Name", "  ")
  tab.click("Save")
  expect text(tab, "dialog .alert") == "With its reveals, that's 1,920 mm."
  tab.type("Name", " Stair ")
  tab.click("Save")
  expect text(tab, ".wall-sheet hgroup > *") == "Stair | 3 panels · Slip match · 2,700 mm high"
  expect column(tab, :drawn) == "D1 D2 D3 D4 E1 E2 E3"
  tab.type("Measured width (mm)", "1928")
  tab.click("Record")
  expect text(tab, ".verdict") == "The drawing is 8 mm too narrow, which is within tolerance."
}

test "a new wall has up to 40 panels, and never gets a removed wall's letter" {
  set_time_limit(120s)
  tab = open_tab("/")
  open_wall(tab, "D · Mail alcove")
  for label in ["Edit drawing", "Remove wall", "Add a wall"] { tab.click(label) }
  tab.type("Name", "Stair")
  for (widths, gap) in [("41 x 600", "6"), ("40 x 600", "101")] {
    tab.type(css("#widths"), widths)
    tab.type("Reveal (mm)", gap)
    expect tab.is_disabled("Save")
    expect text(tab, "dialog .alert")
      == "Give every size in whole millimeters, for up to 40 panels. A reveal or a tolerance is at most 100."
  }

  tab.type("Reveal (mm)", "6")
  expect text(tab, "dialog .alert") == "With its reveals, that's 24,234 mm."
  tab.type(css("#widths"), "2 x 600")
  tab.click("Save")
  expect tab.texts(css(".caption strong")).last() == "E · Stair" and column(tab, :drawn) == "E1 E2"
}

test "a revision says which approvals it will cost" {
  tab = open_tab("/")
  open_wall(tab, "B · Elevator hall")
  tab.click("Edit drawing")
  expect tab.value(css("#widths")) == "5 x 750"
  tab.type(css("#widths"), "4 x 750 + 732")
  expect text(tab, "dialog .alert")
    == "With its reveals, that's 3,756 mm. It fits the site. B5 will need approving again."
  tab.click("Save")
  expect column(tab, :approved) == "B1 B2 B3 B4"
}

test "a cut panel can't be redrawn, and a canceled form is forgotten" {
  tab = open_tab("/")
  tab.click("Edit drawing")
  expect not tab.is_visible("Remove wall")
  tab.type(css("#widths"), "7 x 800 + 790")
  expect text(tab, "dialog .alert").starts_with("Panel 8 is already cut.")
  tab.click("Save")
  tab.click("Cancel")
  tab.click("Edit drawing")
  expect tab.value(css("#widths")) == "8 x 800"
}

test "removing a wall takes its cards away" {
  tab = open_tab("/")
  open_wall(tab, "B · Elevator hall")
  tab.click("Edit drawing")
  tab.click("Remove wall")
  expect column(tab, :approved) == "" and text(tab, ".wall-sheet h2") == "Reception"
}

test "renaming a wall leaves the rest of its drawing, and so its approvals" {
  tab = open_tab("/")
  open_wall(tab, "D · Mail alcove")
  tab.click("Edit drawing")
  tab.type("Match", "Slip match")
  tab.type("Reveal (mm)", "10")
  tab.type("Tolerance (± mm)", "8")
  tab.click("Save")
  tab.click("Approve D2")
  tab.click("Edit drawing")
  tab.type("Name", "Post room")
  tab.click("Save")
  expect text(tab, ".wall-sheet hgroup > *") == "Post room | 4 panels · Slip match · 2,100 mm high"
  expect column(tab, :drawn) == "D1 D3 D4"
}

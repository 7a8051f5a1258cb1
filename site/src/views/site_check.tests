import test_tabs { BrowserTab, css, open_tab }
import ./driving { open_wall }
import ./reading { column, marks_to_cut, text }

with test_tabs

test "a wall that doesn't fit is redrawn, approved again and released" {
  tab = open_tab("/")
  open_wall(tab, "B · Elevator hall")
  expect text(tab, ".verdict") == "The drawing is 18 mm too wide, which is beyond tolerance."
  expect text(tab, ".next") == "Cutting is held"
  tab.click("Redraw the ends")
  expect text(tab, ".widths span") == "741 | 750 | 750 | 750 | 741"
  expect text(tab, ".verdict") == "The drawing and the site agree exactly."
  tab.click(css(".next", text: "Approve 2 drawings"))
  tab.click(css(".next", text: "Confirm 5 sizes"))
  expect column(tab, :measured) == "B1 B2 B3 B4 B5 C5 C6 C7"
}

test "no panel of a wall is cut while another is in Drawn" {
  set_time_limit(120s)
  tab = open_tab("/")
  open_wall(tab, "B · Elevator hall")
  tab.click("Redraw the ends")
  tab.click("Confirm B2")
  for end in ["B1", "B5"] {
    expect marks_to_cut(tab) == "C5 C6 C7" and not tab.is_visible("Cut B2")
    expect text(tab, "#stage-measured .hold") == "Wall not approved"
    tab.click("Approve {end}")
  }

  expect marks_to_cut(tab) == "B2 C5 C6 C7"
  tab.click("More for C7")
  tab.click("Back to Drawn")
  expect marks_to_cut(tab) == "B2"
  tab.click("Cut B2")
  expect column(tab, :measured) == "C5 C6" and column(tab, :cut) == "B2 C1 C2 C3 C4"
}

test "a new measurement pulls panels back from the saw, and Undo restores the old one" {
  tab = open_tab("/")
  open_wall(tab, "C · Lounge")
  tab.type("Measured width (mm)", "4240")
  tab.click("Record")
  expect text(tab, ".verdict") == "The drawing is 4 mm too narrow, which is beyond tolerance."
  expect tab.attribute(css(".needle"), "style") == "left: 31%;"
  expect column(tab, :measured) == ""
  tab.click("Undo")
  expect tab.value("Measured width (mm)") == "4234"
  expect text(tab, ".verdict") == "The drawing is 2 mm too wide, which is within tolerance."
}

test "a width that isn't one is never recorded, and doesn't follow to the next wall" {
  tab = open_tab("/")
  open_wall(tab, "D · Mail alcove")
  for entry in ["", "0", "-5", "wide"] {
    tab.type("Measured width (mm)", entry)
    tab.click("Record")
    expect text(tab, ".verdict") == "Nothing is cut until this wall is measured."
  }

  open_wall(tab, "A · Reception")
  expect tab.value("Measured width (mm)") == "6443"
}

test "a wall that's all cut can't be redrawn to fit" {
  tab = open_tab("/")
  tab.type("Measured width (mm)", "6400")
  tab.click("Record")
  expect tab.has_text(css("#site-check"), "No uncut panel can take that up.")
  expect tab.texts(css(".caption small"))[0] == "Drawing 42 mm too wide"
}

test "redrawing to fit keeps the wall's name" {
  tab = open_tab("/")
  open_wall(tab, "B · Elevator hall")
  tab.click("Redraw evenly")
  expect text(tab, ".wall-sheet h2") == "Elevator hall"
}

// Mail alcove is open, with these widths and this measurement.
fn open_misfit(widths: Str, measured: Str) -> BrowserTab {
  tab = open_tab("/")
  open_wall(tab, "D · Mail alcove")
  tab.click("Edit drawing")
  tab.type(css("#widths"), widths)
  tab.click("Save")
  tab.type("Measured width (mm)", measured)
  tab.click("Record")
  tab
}

test "redrawing evenly leaves a narrow panel alone" {
  set_time_limit(120s)
  (widths, measured, expected) = each(
    ("2 x 900 + 25", "1757", "860 | 860 | 25"),
    ("20 + 4 x 900 + 20", "3550", "20 | 870 | 870 | 870 | 870 | 20"),
  )
  tab = open_misfit(widths, measured)
  expect text(tab, ".remedies button") == "Redraw evenly"
  tab.click("Redraw evenly")
  expect text(tab, ".widths span") == expected
}

test "an uncut wall that can't be redrawn to fit is sent to its drawing" {
  set_time_limit(120s)
  tab = open_misfit("4 x 650", "10")
  expect text(tab, ".remedies button") == ""
  expect text(tab, "#site-check .muted")
    == "That's too much to share among the uncut panels. Edit the drawing, or measure again."
}

import test_tabs { css, open_tab }
import ./driving { open_wall }
import ./reading { column, text }

with test_tabs

test "each wall's tab says what it needs next" {
  tab = open_tab("/")
  expect text(tab, ".caption small")
    == "Install 4 panels | Drawing 18 mm too wide | Cut 3 panels | Approve 4 drawings"
}

test "the stack shows which panel has each leaf" {
  tab = open_tab("/")
  expect text(tab, "[data-fate=cut] .ordinal") == "3 | 4 | 5 | 6 | 8 | 9 | 10 | 11"
  expect text(tab, "[data-fate=reserved] .owner") == "B1 | B2 | B3 | B4 | B5"
  expect text(tab, ".tally li") == "17 spare | 5 reserved | 8 cut | 0 spent"

  // A1 covers 8.4% to 18.7% of the sheet, and leaf 3 of 30 covers 6.7% to 10%.
  expect tab.attribute(css(".ribbons path:first-child"), "d")
    == "M9.43 0C9.43 6 7.00 4 7.00 10H9.67C9.67 4 17.70 6 17.70 0Z"

  // A8 covers 81.3% to 91.6%, and leaf 11 covers 33.3% to 36.7%.
  expect tab.attribute(css(".ribbons path:last-child"), "d")
    == "M82.30 0C82.30 6 33.67 4 33.67 10H36.33C36.33 4 90.57 6 90.57 0Z"
}

test "a wall is drawn with its width, and only a book match turns every other leaf" {
  tab = open_tab("/")
  expect text(tab, ".dimension") == "6,442 mm drawn"
  expect text(tab, ".elevation .face:has(.turned) .mark") == "A2 | A4 | A6 | A8"
  open_wall(tab, "C · Lounge")
  expect tab.count(css(".elevation .turned")) == 0
}

test "the wall's button takes its set to the end" {
  tab = open_tab("/")
  open_wall(tab, "C · Lounge")
  for label in ["Cut 3 panels", "Finish the set", "Install 7 panels"] {
    tab.click(css("button.next", text: label))
  }

  expect text(tab, ".next") == "All installed"
  expect column(tab, :installed) == "A1 A2 A3 A4 C1 C2 C3 C4 C5 C6 C7"
}

test "a double click takes only one step" {
  tab = open_tab("/")
  open_wall(tab, "C · Lounge")
  tab.double_click("Cut C5")
  expect column(tab, :measured) == "C6 C7"
  tab.double_click(css("button.next"))
  expect column(tab, :cut) == "C1 C2 C3 C4 C5 C6 C7"
}

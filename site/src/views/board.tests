import test_tabs { css, open_tab, role }
import ./driving { open_wall, report_damage }
import ./reading { column, text }

with test_tabs

test "each card is in its column, and says what holds it" {
  tab = open_tab("/")
  expect Stage.all.map(stage => column(tab, stage))
    == ["D1 D2 D3 D4", "B1 B2 B3 B4 B5", "C5 C6 C7", "C1 C2 C3 C4", "A5 A6 A7 A8", "A1 A2 A3 A4"]
  expect tab.texts(css(".stage .count")) == ["4", "5", "3", "4", "4", "4"]
  expect tab.texts(css("#stage-finished .leaf-number"))
    == ["leaf 8", "leaf 9", "leaf 10", "leaf 11"]
  expect tab.texts(css("#stage-cut small"))[0] == "600 × 2100"
  expect tab.texts(css("#stage-approved .hold"))[0] == "Drawing 18 mm too wide"
  expect tab.texts(css("#stage-cut .hold"))[0] == "Waits for its set"
}

test "one press sends a whole set to finishing, once its last panel is cut" {
  tab = open_tab("/")
  tab.click("Cut C5")
  tab.click("Cut C6")
  expect not tab.is_visible("Finish set C1")
  tab.click("Cut C7")
  tab.click("Finish set C1")
  expect column(tab, :finished) == "A5 A6 A7 A8 C1 C2 C3 C4 C5 C6 C7"
}

test "an installed card can go back to Finished, and only a remake's card says Remake" {
  set_time_limit(120s)
  tab = open_tab("/")
  tab.click("More for A1")
  expect text(tab, "[role=menuitem]") == "Back to Finished | Report damage…"
  tab.click("Back to Finished")
  expect column(tab, :finished) == "A1 A5 A6 A7 A8"
  report_damage(tab, "A4")
  tab.click("Go ahead")
  expect text(tab, ".panel-card:has(small b) strong") == "A4"
  expect text(tab, ".panel-card small b") == "Remake"
}

test "a dragged card moves on, or goes back with a reason" {
  set_time_limit(120s)
  tab = open_tab("/")
  tab.resize(1400, 2600)
  tab.drag(css(".panel-card strong", text: "C5"), css("#stage-cut ul"))
  expect column(tab, :cut) == "C1 C2 C3 C4 C5"
  tab.drag(css(".panel-card strong", text: "B1"), css("#stage-cut ul"))
  expect tab.is_visible("A panel can't skip a stage. It has to be measured first.")
  expect column(tab, :approved) == "B1 B2 B3 B4 B5"
}

test "a move can be undone and redone, and outlasts a reload" {
  tab = open_tab("/")
  expect tab.is_disabled("Undo")
  tab.click("Cut C6")
  tab.press("ctrl+z")
  tab.click("Undo the cut")
  expect column(tab, :measured) == "C5 C6 C7"
  tab.click("Redo")
  tab.reload()
  expect column(tab, :measured) == "C5 C7"
}

test "Undo and Redo have keys, and a reload clears them both" {
  set_time_limit(120s)
  tab = open_tab("/")
  tab.click("Approve D1")
  tab.press("ctrl+z")
  expect column(tab, :drawn) == "D1 D2 D3 D4"
  tab.press("ctrl+shift+z")
  expect column(tab, :approved) == "B1 B2 B3 B4 B5 D1"
  tab.click("Cut C5")
  tab.reload()
  expect tab.is_disabled("Undo") and tab.is_disabled("Redo")
  tab.press("ctrl+z")
  expect tab.count(css("dialog")) == 0 and column(tab, :cut) == "C1 C2 C3 C4 C5"
  tab.click("More for C5")
  expect text(tab, "[role=menuitem]") == "Report damage…"
}

test "Undo goes back a change at a time, and a press that changed nothing isn't one" {
  tab = open_tab("/")
  tab.click("Approve D1")
  tab.click("Cut C6")
  tab.click("Record")
  tab.click("Undo")
  tab.click("Undo the cut")
  expect column(tab, :measured) == "C5 C6 C7" and column(tab, :drawn) == "D2 D3 D4"
  tab.press("ctrl+z")
  expect column(tab, :drawn) == "D1 D2 D3 D4" and tab.is_disabled("Undo")
}

test "Undo asks before it takes back a cut, and Redo doesn't" {
  set_time_limit(120s)
  tab = open_tab("/")
  open_wall(tab, "C · Lounge")
  tab.click(css(".next", text: "Cut 3 panels"))
  for (answer, cut) in [("Cancel", "C1 C2 C3 C4 C5 C6 C7"), ("Undo the cut", "C1 C2 C3 C4")] {
    tab.click(role(:tab, "Veneer"))
    tab.press("ctrl+z")
    expect text(tab, "dialog h2") == "Undo the cutting of C5, C6 and C7?"
    tab.click(answer)
    tab.click(role(:tab, "Shop"))
    expect column(tab, :cut) == cut
  }

  expect column(tab, :measured) == "C5 C6 C7"
  tab.click("Redo")
  expect column(tab, :cut) == "C1 C2 C3 C4 C5 C6 C7"
}

test "the board can follow just the wall that's open" {
  tab = open_tab("/")
  tab.click("Only wall A")
  open_wall(tab, "C · Lounge")
  expect tab.texts(css(".stage .count")) == ["0", "0", "3", "4", "0", "0"]
}

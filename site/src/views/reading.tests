// Ways for the page tests to read the page back.
import json
import test_tabs { BrowserTab, css, role }
import ../rules/job { Job }
import ../rules/panel { Stage }
import ../shop { Saved }
import ./driving { open_wall }

pub fn text(tab: BrowserTab, selector: Str) -> Text { tab.texts(css(selector)).join(" | ") }

// The marks of the cards in one column.
pub fn column(tab: BrowserTab, stage: Stage) -> Text {
  tab.texts(css("#stage-{stage.name} .panel-card strong")).join(" ")
}

pub fn stored_job(tab: BrowserTab) -> Job? {
  json.try_decode<Saved>(tab.stored(:unsent, "millwork") else "")?.job
}

// Downloads the cut list for its lines below the heading, and comes back to the shop.
pub fn download_cut_list(tab: BrowserTab) -> List<Text> {
  for label in [role(:tab, "Schedule"), "Download cut list", role(:tab, "Shop")] {
    tab.click(label)
  }

  sheet = tab.downloads().last()?.text() else panic("it was just downloaded")
  sheet.lines()[1..].map(line => Text(line))
}

pub fn marks_to_cut(tab: BrowserTab) -> Text {
  download_cut_list(tab).map(row => row.cut(',').0).join(" ")
}

// S is as sliced, and T is turned over.
table letter(face: Str) -> Str {
  "As sliced"   => "S"
  "Turned over" => "T"
  ""            => "-"
  else          => "?"
}

// The faces of the pictures that `pictures` selects, in order.
pub fn faces_drawn(tab: BrowserTab, pictures: Str, mark: Str) -> Text {
  turned = tab.texts(css("{pictures}:has(.turned) {mark}"))
  marks = tab.texts(css("{pictures}:has(.veneer) {mark}"))
  marks.map(it => if turned.has(it) { "T" } else { "S" }).join("")
}

// A wall's faces on the schedule. Its sheet, its thumbnail and its cards have to agree.
pub fn faces(tab: BrowserTab, title: Str) -> Text {
  tab.click(role(:tab, "Schedule"))
  marks = tab.texts(css("tbody tr > :first-child"))
  cells = tab.texts(css("tbody tr > :nth-child(7)"))
  tab.click(role(:tab, "Shop"))
  open_wall(tab, title)
  turned_cards = tab.texts(css(".panel-card:has(.turned) .title strong"))
  var listed = ""
  for row, mark in marks {
    if not mark.starts_with(title.first_bytes(1)) { continue }
    listed.add(letter(cells[row]))
    is_turned = cells[row] == "Turned over"
    thumbnail = "[aria-selected=true] .thumbnail .face:nth-child({listed.size}) .turned"
    expect turned_cards.has(mark) == is_turned and (tab.count(css(thumbnail)) == 1) == is_turned
  }

  expect faces_drawn(tab, ".spread .face", ".mark") == listed.replace("-", "")
  listed
}

// The panel, leaf and face in each row of the cut list.
pub fn faces_to_cut(tab: BrowserTab) -> Text {
  rows = download_cut_list(tab).map(row => {
    cells = row.split(',').list()
    "{cells[0]} {cells[5]} {letter(cells[6])}"
  })

  rows.join(", ")
}

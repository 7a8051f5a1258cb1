// Ways for the page tests to read the page back.
import json
import test_tabs { BrowserTab, css, role }
import ../rules/job { Job }
import ../rules/panel { Stage }
import ../shop { Saved }

pub fn text(tab: BrowserTab, selector: Str) -> Text { tab.texts(css(selector)).join(" | ") }

// The marks of the cards in one column.
pub fn column(tab: BrowserTab, stage: Stage) -> Text {
  tab.texts(css("#stage-{stage.name} .panel-card strong")).join(" ")
}

pub fn stored_job(tab: BrowserTab) -> Job? {
  json.try_decode<Saved>(tab.stored(:unsent, "millwork") else "")?.job
}

// Downloads the cut list for its lines below the heading, and comes back to the shop.
pub fn download_cut_list(tab: BrowserTab) -> List<Text> {
  for label in [role(:tab, "Schedule"), "Download cut list", role(:tab, "Shop")] {
    tab.click(label)
  }

  sheet = tab.downloads().last()?.text() else panic("it was just downloaded")
  sheet.lines()[1..].map(line => Text(line))
}

pub fn marks_to_cut(tab: BrowserTab) -> Text {
  download_cut_list(tab).map(row => row.cut(',').0).join(" ")
}

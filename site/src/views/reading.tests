// Ways for the page tests to read the page back.
import test_tabs { BrowserTab, css, role }
import ../rules/panel { Stage }

// The marks of the cards in one column.
pub fn column(tab: BrowserTab, stage: Stage) -> Text {
  tab.texts(css("#stage-{stage.name} .panel-card strong")).join(" ")
}

pub fn open_wall(tab: BrowserTab, title: Str) { tab.click(css(".caption strong", text: title)) }

pub fn text(tab: BrowserTab, selector: Str) -> Text { tab.texts(css(selector)).join(" | ") }

pub fn report_damage(tab: BrowserTab, mark: Str) {
  tab.click("More for {mark}")
  tab.click("Report damage…")
}

// Downloads the cut list for its marks, and comes back to the shop.
pub fn marks_to_cut(tab: BrowserTab) -> Text {
  tab.click(role(:tab, "Schedule"))
  tab.click("Download cut list")
  tab.click(role(:tab, "Shop"))
  sheet = tab.downloads().last()?.text() else panic("it was just downloaded")
  sheet.lines()[1..].map(row => row.cut(',').0).join(" ")
}

// Ways for the page tests to read the page back.
import test_tabs { BrowserTab, css }
import ../rules/panel { Stage }

// The marks of the cards in one column.
pub fn column(tab: BrowserTab, stage: Stage) -> Text {
  tab.texts(css("#stage-{stage.name} .panel-card strong")).join(" ")
}

pub fn open_wall(tab: BrowserTab, title: Str) { tab.click(css(".caption strong", text: title)) }

pub fn text(tab: BrowserTab, selector: Str) -> Text { tab.texts(css(selector)).join(" | ") }

pub fn report_damage(tab: BrowserTab, mark: Str) {
  tab.click("More for {mark}")
  tab.click("Report damage…")
}

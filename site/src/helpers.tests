// What the page tests share.
import test_tabs { BrowserTab, css, open_tab, wait }

pub fn open_page() -> BrowserTab {
  tab = open_tab("/")
  tab.resize(1440, 900)
  tab
}

// Clicks, and waits for the chart to finish gliding.
pub fn choose(tab: BrowserTab, target: Str) {
  tab.click(target)
  wait(400ms)
}

pub fn shown(tab: BrowserTab) -> Text {
  tab.attribute(css(".plot svg[role=img]"), "aria-label") else ""
}

pub fn story(tab: BrowserTab) -> List<Text> { tab.texts(css(".story > *")) }

// Moves the pointer to a share of the way across the trace.
pub fn point_at(tab: BrowserTab, share: F64) {
  tab.point_at(css(".plot"), share * tab.bounding_box(css(".plot")).width, 100.0)
}

pub fn cursors(tab: BrowserTab) -> (Text, Text) { (tab.value("From"), tab.value("To")) }

pub fn enter(tab: BrowserTab, field: Str, text: Str) {
  tab.type(field, text)
  tab.press_in(field, "enter")
}

// Presses at one share of the way across the trace, and moves to another without letting go.
pub fn hold_and_move(tab: BrowserTab, from: F64, to: F64) {
  point_at(tab, from)
  tab.pointer_down()
  point_at(tab, to)
}
